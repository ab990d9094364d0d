// One simulated field radio. It knows no routes, and only takes the turns that the base gives it.
import sorted { SortedMap }
import ./field { Shelter }
import ./protocol { Answer, Battery, Cargo, Contact, Frame, Message, Reception, Slot, Station }

pub type Radio {
  shelter: Shelter,
  battery: Battery,
  previous_bulletin: Int,
  heard: Map<Station, Contact> = Map(),
  duties: SortedMap<Slot, Duty>,
}

type Duty = sign_on | acknowledge(bulletin: Int, poll: Frozen<Frame>) | relay(Frozen<Frame>)

pub fn Radio.new(shelter: Shelter, shelter_count: Size, previous_bulletin: Int) -> Radio {
  var duties = SortedMap<Slot, Duty>()
  for slot in protocol.sign_on_slots(shelter.station, shelter_count) {
    _ = duties.put(slot, :sign_on)
  }

  Radio { shelter, battery: shelter.battery, previous_bulletin, duties }
}

pub fn Radio.next_turn(self) -> Slot? { @duties.first()?.key }

pub fn Radio.hear(edit self, reception: Reception) {
  @heard[reception.speaker] = reception.contact
  frame = reception.frame
  match frame.message {
    :call_sign => {}
    :poll(bulletin) => {
      @take_turns(reception, :poll, :relay(frame))
      @take_turns(reception, :answer_of(@shelter.station), :acknowledge(bulletin.number, frame))
    }
    :answer(answer) => if answer.shelter != @shelter.station {
      @take_turns(reception, :answer_of(answer.shelter), :relay(frame))
    }
  }
}

// A turn is taken once, with the first copy that arrived, however many more are overheard.
fn Radio.take_turns(edit self, reception: Reception, cargo: Cargo, duty: Duty) {
  slots = reception.frame.turns.get((@shelter.station, cargo)) else return
  for slot in slots {
    if slot > reception.contact.slot and not @duties.has(slot) { _ = @duties.put(slot, duty) }
  }
}

// Returns what the radio sends in this slot, if anything. It doesn't look at its reserve, since
// keeping to that is the base's job.
pub fn Radio.speak(edit self, now: Slot) -> Frame? {
  duty = try @duties.remove(now)
  if @is_dead(now) { return none }

  frame = @frame_for(duty, now)
  @battery.charge -= 1
  frame
}

fn Radio.is_dead(self, now: Slot) -> Bool {
  @battery.charge == 0 or (@shelter.fails_at is some(slot) and slot <= now)
}

fn Radio.frame_for(self, duty: Duty, now: Slot) -> Frame {
  match duty {
    :sign_on => Frame { message: @greeting(now), trail: [], turns: Frozen.of(Map()) }
    :acknowledge(bulletin, poll) => @follow(poll, @answer(bulletin, @shelter.needs, now), now)
    :relay(frame) => @follow(frame, frame.message, now)
  }
}

fn Radio.follow(self, earlier: Frame, message: Message, now: Slot) -> Frame {
  stamp = protocol.Stamp { station: @shelter.station, slot: now, battery: @battery }
  Frame { message, trail: earlier.trail + [stamp], turns: earlier.turns }
}

fn Radio.greeting(self, now: Slot) -> Message {
  needs = @shelter.old_answer else return :call_sign
  @answer(@previous_bulletin, needs, now)
}

fn Radio.answer(self, bulletin: Int, needs: Str, now: Slot) -> Message {
  :answer(Frozen.of(Answer {
    shelter: @shelter.station,
    acknowledges: bulletin,
    needs,
    sent_at: now,
    battery: @battery,
    heard: @heard,
  }))
}
