// The base station, which calls the roll. The air is its only way to learn about the field.
import tasks
import ./air { Air }
import ./loose_ends
import ./planner
import ./protocol { Bulletin, BundleSize, Charge, Frame, Slot, Stamp, Turns, base_station }
import ./routes
import ./survey { Progress, Survey, is_possible, most_places }
import ./timetable { Timetable }
import ./gauges

pub type Base {
  pub readonly bulletin: Bulletin,
  pub readonly bundle_size: BundleSize,
  pub readonly survey: Survey,
  pub readonly now: Slot = 0,
  pub readonly rounds: Size = 0,
  pub readonly is_finished: Bool = false,
}
  // The roll counts answers to the bulletin that the base sends.
  claim @survey.roll.bulletin == @bulletin.number
  claim every method {
    @bulletin == old @bulletin
      and @bundle_size == old @bundle_size
      and @survey.gauges.keep == old @survey.gauges.keep
      and @survey.roll.shelter_count == old @survey.roll.shelter_count
  }

// How many times in a row the base tries every kind of round in vain, before it gives up.
pub type Tries = Int where it >= 1
pub const default_tries = 3

// It may make this many more, to find a way round the relays that have failed.
const extra_tries = 3

type Interrupted {}

// If the task is canceled, this returns a Base that isn't finished, with what it has learned so
// far.
pub fn call_roll(
  bulletin: Bulletin,
  shelter_count: Size,
  tries: Tries,
  bundle_size: BundleSize,
  keep: Charge,
) -> Base {
  claim result.bulletin == bulletin and result.survey.roll.shelter_count == shelter_count
  claim result.bundle_size == bundle_size

  // Every round keeps back what was asked for, and the report is given the same figure.
  claim before Base.run_round(caller, _) { caller.survey.gauges.keep == keep }
  claim result.survey.gauges.keep == keep

  // The base sends only in a round, and learns only what the air has just brought it.
  claim never uses Air.send except [Base.run_round]
  claim never uses Air.take_wakeup except [Base.listen_until]
  claim before air.listen(station, _) { station == base_station }
  claim before Survey.hear(_, reception) {
    last air.listen returned some(wakeup) and wakeup.brings(reception)
  }

  // It looks for routes only where a cancel can stop it.
  claim never uses routes.Router.way_out except [Base.plan, Base.has_loose_ends]
  claim never uses routes.Router.way_home except [Base.plan, Base.has_loose_ends]

  // By the time that a round begins, the gauges have counted every turn that has been sent out.
  claim before Base.run_round(caller, _) { caller.has_counted_all() }

  // The same holds at the end, even if the roll call is interrupted.
  claim result.has_counted_all()

  var base = Base {
    bulletin,
    bundle_size,
    survey: Survey.new(bulletin.number, shelter_count, keep),
  }

  base.run(tries) catch Interrupted {} {}
  base
}

spec fn Base.has_counted_all(self) -> Bool {
  every Air.send(_, frames) returned _ {
    frames is [frame] and @survey.gauges.has_counted(frame.turns)
  }
}

fn Base.run(edit self, tries: Tries) {
  // The base gives up in the end, whatever it hears.
  claim Base.try_for_progress.calls.size
    <= (tries + 3) * (highest_rank(old @survey.roll.shelter_count) + 1)

  // Whatever falls silent, it never makes more than `tries` + 3 tries in a row without progress.
  claim never_tried_in_vain_more_than(tries + 3)

  // And it finishes only when all are reached, or when it has just tried in vain.
  claim if succeeds {
    @is_finished and (@survey.roll.missing().is_empty() or last Base.try_for_progress returned none)
  }

  @listen_until(protocol.first_poll_slot(@survey.roll.shelter_count))

  // Progress starts both counts over, and a radio that's newly singled out starts only the second.
  var best = @survey.progress(), vain_tries = 0, uneventful_tries = 0

  // --tries can be the largest Int, so `tries + extra_tries` would overflow.
  while vain_tries - extra_tries < tries
      and (uneventful_tries < tries or @has_loose_ends())
      and not @survey.roll.missing().is_empty() {
    invariant @has_counted_all()
    invariant @survey.roll.shelter_count == old @survey.roll.shelter_count
    invariant is_possible(best, @survey.roll.shelter_count)
    invariant 0 <= uneventful_tries <= vain_tries <= tries + extra_tries
    invariant vain_tries == 0 or last Base.try_for_progress returned none
    invariant never_tried_in_vain_more_than(tries + extra_tries)
    invariant Base.try_for_progress.calls.size == vain_tries
      or made_progress(Base.try_for_progress.calls.size - vain_tries - 1)
    invariant Base.try_for_progress.calls.size
      <= (tries + extra_tries) * rank(best, @survey.roll.shelter_count) + vain_tries

    singled_out = @survey.doubts.ever_singled_out()
    if @try_for_progress(best) is some(better) {
      prove rank(better, @survey.roll.shelter_count) > rank(best, @survey.roll.shelter_count)
      (best, vain_tries, uneventful_tries) = (better, 0, 0)
    } else {
      vain_tries += 1
      uneventful_tries = if @survey.doubts.ever_singled_out() > singled_out {
        0
      } else {
        uneventful_tries + 1
      }
    }
  }

  @is_finished = true
}

// Of any `limit` tries in a row that another follows, at least one made progress.
spec fn never_tried_in_vain_more_than(limit: Int) -> Bool {
  every first in 0..Base.try_for_progress.calls.size - limit {
    any index in first..first + limit { made_progress(index) }
  }
}

spec fn made_progress(try_index: Int) -> Bool {
  Base.try_for_progress.calls.get(try_index)?.result is some(some(_))
}

// Numbers the possible values of Progress in their order.
spec fn rank(progress: Progress, shelter_count: Int) -> Int {
  progress.0 * (most_places(shelter_count) + 1) + progress.1
}

spec fn highest_rank(shelter_count: Int) -> Int {
  (shelter_count + 1) * (most_places(shelter_count) + 1) - 1
}

// Returns the new progress as soon as a round beats `best`, or none if no kind of round does.
fn Base.try_for_progress(edit self, best: Progress) -> Progress? {
  claim if succeeds and result is some(better) {
    better == @survey.progress()
      and better > best
      and is_possible(better, @survey.roll.shelter_count)
  }

  claim @has_counted_all() and @survey.gauges.includes(old @survey.gauges)

  for effort in planner.efforts {
    invariant @has_counted_all()

    @recount()
    @run_round(@plan(effort))
    progress = @survey.progress()
    if progress > best { return progress }
  }

  none
}

// Wins back the relays that have been written off. One may be needed to get to the next, so this
// takes up to a round for each.
fn Base.recount(edit self) {
  claim @has_counted_all() and @survey.gauges.includes(old @survey.gauges)

  for _ in 0..@survey.roll.shelter_count {
    written_off = @survey.gauges.written_off()
    @run_round(@plan(:recount))
    if @survey.gauges.written_off() == written_off { return }
  }
}

// On a large field, looking for routes can take many seconds, and a task notices a cancel only
// while it waits. So that's done in slices.
fn Base.plan(self, kind: planner.RoundKind) -> Timetable {
  claim if succeeds {
    identical(result.chart, @survey.chart)
      and identical(result.budget.estimates, @survey.gauges.estimates())
      and result.bundle_size == @bundle_size
  }

  tasks.isolated_yielding(
    tasks.Limits {},
    forever,
    () => planner.plan(@survey, kind, @bundle_size),
  ) catch stop {
    fail interruption(stop)
  }
}

fn Base.has_loose_ends(self) -> Bool {
  tasks.isolated_yielding(tasks.Limits {}, forever, () => loose_ends.remain(@survey)) catch stop {
    fail interruption(stop)
  }
}

fn interruption(stop: tasks.StopReport) -> Interrupted {
  if stop.reason is not (:canceled | :shutdown) { panic("planning was stopped: {stop}") }
  Interrupted {}
}

fn Base.run_round(edit self, timetable: Timetable) {
  proved require identical(timetable.chart, @survey.chart)
  proved require identical(timetable.budget.estimates, @survey.gauges.estimates())
  proved require timetable.bundle_size == @bundle_size

  // What goes out is the bulletin, with just the timetable's turns, which the relays can afford.
  claim before Air.send(station, frames) {
    station == base_station
      and frames is [frame]
      and frame.message is :poll(bulletin)
      and bulletin.value == old @bulletin
      and identical(frame.turns.value, timetable.turns(old @now))
      and gauges.spares_floors(frame.turns, (old @survey).gauges.estimates())
      and protocol.limits_bundles(frame.turns, old @bundle_size)
  }

  claim @has_counted_all() and @survey.gauges.includes(old @survey.gauges)

  if timetable.slots.is_empty() { return }

  @rounds += 1
  start = @now
  turns = Frozen.of(timetable.turns(start))
  @poll_and_listen(turns, start + timetable.slots.size) catch interrupted {
    // The radios already have their turns, so those count even though the round is cut short.
    @survey.close_round(turns, start)
    fail interrupted
  }

  @survey.close_round(turns, start)
}

fn Base.poll_and_listen(edit self, turns: Frozen<Turns>, end: Slot) {
  for turn in turns[base_station] {
    invariant every Air.send(_, frames) returned _ {
      frames is [frame] and identical(frame.turns.value, turns.value)
    }

    @listen_until(turn.slot)
    stamp = Stamp { station: base_station, slot: turn.slot }
    poll = Frame { message: :poll(Frozen.of(@bulletin)), trail: [stamp], turns }
    Air.send(base_station, [Frozen.of(poll)])
  }

  @listen_until(end)
}

fn Base.listen_until(edit self, slot: Slot) {
  claim identical(@survey.gauges.rounds, old @survey.gauges.rounds)

  // The base overlooks nothing that the air brings it.
  claim after air.listen(_, _) returned some(wakeup) {
    every heard in wakeup.heard {
      any Survey.hear(_, reception) returned _ { identical(heard, reception) }
    }
  }

  while @now < slot {
    wakeup = air.listen(base_station, slot) else fail Interrupted {}
    @now = wakeup.now
    @hear_all(wakeup.heard)
  }
}

fn Base.hear_all(edit self, receptions: [protocol.Reception]) {
  claim every heard in receptions {
    any Survey.hear(_, reception) returned _ { identical(heard, reception) }
  }

  for reception in receptions { @survey.hear(reception) }
}
