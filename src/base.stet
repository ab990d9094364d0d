// The base station, which calls the roll. The air is its only way to learn about the field.
import ./air { Air }
import ./planner
import ./protocol { Bulletin, Frame, Slot, Stamp, base_station }
import ./survey { Survey }
import ./timetable { Timetable }

pub type Base {
  pub readonly bulletin: Bulletin,
  pub readonly survey: Survey,
  pub readonly now: Slot = 0,
  pub readonly rounds: Size = 0,
  pub readonly is_finished: Bool = false,
}

// How many times in a row the base tries every kind of round in vain, before it gives up.
pub type Tries = Int where it >= 1
pub const default_tries = 3

type Interrupted {}

// If the task is canceled, this returns a Base that isn't finished, with what it has learned so
// far.
pub fn call_roll(bulletin: Bulletin, shelter_count: Size, tries: Tries) -> Base {
  var base = Base { bulletin, survey: Survey.new(bulletin.number, shelter_count) }
  base.run(tries) catch Interrupted {} {}
  base
}

fn Base.run(edit self, tries: Tries) {
  @listen_until(protocol.first_poll_slot(@survey.roll.shelter_count))
  var failed_tries = 0
  while failed_tries < tries and not @survey.roll.missing().is_empty() {
    failed_tries = if @try_for_progress() { 0 } else { failed_tries + 1 }
  }

  @is_finished = true
}

fn Base.try_for_progress(edit self) -> Bool {
  before = @survey.progress()
  for effort in planner.Effort.all {
    @run_round(planner.plan(@survey, effort))
    if @survey.progress() > before { return true }
  }

  false
}

fn Base.run_round(edit self, timetable: Timetable) {
  if timetable.slots.is_empty() { return }

  @rounds += 1
  start = @now
  turns = Frozen.of(timetable.turns(start))
  for slot in turns[(base_station, :poll)] {
    @listen_until(slot)
    stamp = Stamp { station: base_station, slot }
    Air.send(base_station, Frame { message: :poll(Frozen.of(@bulletin)), trail: [stamp], turns })
  }

  @listen_until(start + timetable.slots.size)
  @survey.close_round(turns, start)
}

fn Base.listen_until(edit self, slot: Slot) {
  while @now < slot {
    wakeup = air.listen(base_station, slot) else fail Interrupted {}
    @now = wakeup.now
    if wakeup.heard is some(reception) { @survey.hear(reception) }
  }
}
