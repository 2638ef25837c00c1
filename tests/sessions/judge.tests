// Judges what a program is told against what was really sent. It knows nothing of how the receiver
// works.

import serialring { Loss }
import ./link { Link }

pub type Outcome =
  | intact
  | merged
  | overwritten
  | possible_lap
  | overrun
  | queue_full
  | joined_late
  | discarded

pub data Judge {
  outcomes: Set<Outcome> = Set(),

  // The messages before this one have been delivered or reported lost.
  expected: Size = 0,
  is_after_loss: Bool = false,

  // Whether the next event has to be a loss, and whether it has to be a discard's.
  is_loss_due: Bool = false,
  is_discard_due: Bool = false,

  // How many of the laps that have really passed have had a report in their place.
  laps_reported: Size = 0,

  // How many messages had begun when the last discard was called, and when it returned.
  stale: Size = 0,
  maybe_stale: Size = 0,

  // Whether a message has gone missing that no discard accounts for.
  has_missed_fresh: Bool = false,
}

pub fn Judge.note_discard(edit self, stale: Size, maybe_stale: Size) {
  @stale = stale
  @maybe_stale = maybe_stale
  if stale > @expected and not @is_after_loss { @is_discard_due = true }
}

pub fn Judge.note_loss(edit self, loss: Loss, link: Link) {
  @is_after_loss = true
  @is_loss_due = false
  expect loss.discarded or not @is_discard_due
  @is_discard_due = false
  if loss.discarded { @outcomes.add(:discarded) }
  if loss.overrun { @outcomes.add(:overrun) }
  if loss.queue_full { @outcomes.add(:queue_full) }
  if loss.joined_late { @outcomes.add(:joined_late) }
  if loss.possible_lap {
    @outcomes.add(:possible_lap)
    @laps_reported = link.probe.laps.size
  }
}

pub fn Judge.note_offer(self) { expect not @is_loss_due and not @is_discard_due }

pub fn Judge.note_overwritten(edit self) {
  @outcomes.add(:overwritten)
  @is_loss_due = true
}

pub fn Judge.note_intact(edit self, seen: [u8], kind: Outcome, link: Link) {
  first = link.sent.find_where(sent => sent.first() == seen.first()) else panic("began mid-message")
  last = link.sent.find_where(sent => sent.last() == seen.last()) else panic("ended mid-message")
  expect seen == link.sent[first..last + 1].flat_map(sent => sent)
  expect first == last or kind == :merged
  expect first == @expected or (first > @expected and @is_after_loss)
  expect first >= @stale
  if first > max(@expected, @maybe_stale) { @has_missed_fresh = true }
  @expected = last + 1
  @is_after_loss = false
  @outcomes.add(kind)

  // The laps before this message must have been reported, and no report so far counts for the rest.
  earlier_laps = link.probe.laps.count(lap => lap < link.ends[last])
  expect earlier_laps <= @laps_reported
  @laps_reported = earlier_laps
}

// This has to hold whenever the events run out.
pub fn Judge.expect_nothing_due(self, link: Link) {
  expect @laps_reported == link.probe.laps.size and not @is_loss_due and not @is_discard_due
}

pub fn Judge.expect_all_accounted_for(self, link: Link) {
  expect @expected == link.sent.size or @is_after_loss
}

pub fn Judge.expect_only_stale_missing(self, link: Link) {
  expect not @has_missed_fresh and max(@expected, @maybe_stale) == link.sent.size
  expect @outcomes.all(outcome => outcome is :intact | :discarded)
}

pub fn Judge.has_seen_only_intact(self) -> Bool { @outcomes.keys() == [:intact] }
