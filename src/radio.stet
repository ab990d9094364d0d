// One simulated field radio. It knows no routes, and only takes the turns that the base gives it.
import sorted { SortedMap }
import ./field { Shelter }
import ./protocol {
  Answer, Battery, Cargo, Contact, Frame, Message, Reception, Slot, Station, has_turn,
}

pub type Radio {
  pub readonly shelter: Shelter,
  battery: Battery,
  previous_bulletin: Int,
  heard: Map<Station, Contact> = Map(),
  duties: SortedMap<Slot, Duty>,
  sign_on_slots: ProofOnly<List<Slot>>,
  received: ProofOnly<List<Reception>> = proof_only([]),  // all that it has ever heard
}
  // It never changes its name, or any other setting.
  claim every method {
    @shelter == old @shelter
      and @previous_bulletin == old @previous_bulletin
      and @sign_on_slots == old @sign_on_slots
  }
  claim @duties.is_valid()
  // Apart from signing on, each duty is a turn that came with a frame that the radio heard.
  claim every entry in @duties.entries() {
    if entry.value is :sign_on {
      @sign_on_slots.has(entry.key)
    } else {
      any reception in @received {
        gives_duty(reception.frame, @shelter.station, entry.key, entry.value)
      }
    }
  }
  // Each contact that it will report is one that it had.
  claim every speaker, contact in @heard {
    any reception in @received {
      reception.speaker == speaker and reception.contact == contact
    }
  }

type Duty = sign_on | acknowledge(bulletin: Int, poll: Frozen<Frame>) | relay(Frozen<Frame>)

spec fn gives_duty(frame: Frame, station: Station, slot: Slot, duty: Duty) -> Bool {
  match duty {
    :sign_on => false
    :acknowledge(number, poll) =>
      identical(poll.value, frame) and may_answer(frame, station, slot, number)
    :relay(earlier) => identical(earlier.value, frame) and may_relay(frame, station, slot)
  }
}

// The frame is a poll with this bulletin, and calls on the station to answer in this slot.
spec fn may_answer(frame: Frame, station: Station, slot: Slot, number: Int) -> Bool {
  frame.message is :poll(bulletin)
    and bulletin.number == number
    and has_turn(frame.turns, station, :answer_of(station), slot)
}

// The frame is a poll or another's answer, and asks the station to pass it on in this slot.
spec fn may_relay(frame: Frame, station: Station, slot: Slot) -> Bool {
  match frame.message {
    :call_sign => false
    :poll(_) => has_turn(frame.turns, station, :poll, slot)
    :answer(answer) =>
      answer.shelter != station and has_turn(frame.turns, station, :answer_of(answer.shelter), slot)
  }
}

pub fn Radio.new(shelter: Shelter, shelter_count: Size, previous_bulletin: Int) -> Radio {
  claim result.shelter == shelter and result.battery == shelter.battery
  claim result.previous_bulletin == previous_bulletin and result.received.is_empty()
  claim result.sign_on_slots == protocol.sign_on_slots(shelter.station, shelter_count)

  var duties = SortedMap<Slot, Duty>()
  slots = protocol.sign_on_slots(shelter.station, shelter_count)
  for slot in slots { _ = duties.put(slot, :sign_on) }

  Radio {
    shelter,
    battery: shelter.battery,
    previous_bulletin,
    duties,
    sign_on_slots: proof_only(slots),
  }
}

pub fn Radio.next_turn(self) -> Slot? { @duties.first()?.key }

pub fn Radio.hear(edit self, reception: Reception) {
  claim identical(@received, old @received + [reception])

  // Listening uses no charge.
  claim @battery == old @battery

  @received = proof_only(@received + [reception])
  @heard[reception.speaker] = reception.contact
  frame = reception.frame
  match frame.message {
    :call_sign => {}
    :poll(bulletin) => {
      @take_turns(reception, :poll, :relay(frame))
      @take_turns(reception, :answer_of(@shelter.station), :acknowledge(bulletin.number, frame))
    }
    :answer(answer) => if answer.shelter != @shelter.station {
      @take_turns(reception, :answer_of(answer.shelter), :relay(frame))
    }
  }
}

// A turn is taken once, with the first copy that arrived, however many more are overheard.
fn Radio.take_turns(edit self, reception: Reception, cargo: Cargo, duty: Duty) {
  proved require any earlier in @received { identical(earlier, reception) }
  proved require every slot: Slot {
    if has_turn(reception.frame.turns, @shelter.station, cargo, slot) {
      gives_duty(reception.frame, @shelter.station, slot, duty)
    }
  }

  for turn in protocol.turns_of(reception.frame.turns, @shelter.station) {
    if turn.cargo == cargo and turn.slot > reception.contact.slot and not @duties.has(turn.slot) {
      _ = @duties.put(turn.slot, duty)
    }
  }
}

// Returns what the radio sends in this slot, if anything. It doesn't look at its reserve, since
// keeping to that is the base's job.
pub fn Radio.speak(edit self, now: Slot) -> Frame? {
  // It sends only to sign on, or in a turn that it was given with a frame that it heard.
  claim if result is some(frame) {
    (old self).is_sign_on(frame, now)
      or any reception in @received { (old self).follows_on(frame, now, reception.frame) }
  }

  // A send costs one unit of charge, and nothing else does.
  claim @battery.charge == old @battery.charge - Int(result is not none)
  claim @battery.reserve == old @battery.reserve

  // A radio that works never misses a turn that it has taken on.
  claim (result is not none) == ((old @duties).has(now) and not (old self).is_dead(now))
  claim identical(@received, old @received)

  duty = try @duties.remove(now)
  if @is_dead(now) { return none }

  frame = @frame_for(duty, now)
  @battery.charge -= 1
  frame
}

// A call sign, or an answer to the previous bulletin, which gives nobody a turn.
spec fn Radio.is_sign_on(self, frame: Frame, now: Slot) -> Bool {
  @sign_on_slots.has(now)
    and frame.trail.is_empty()
    and frame.turns.is_empty()
    and (frame.message is :call_sign
      or (frame.message is :answer(answer)
        and @is_own(answer, now)
        and answer.acknowledges == @previous_bulletin))
}

// The earlier frame's message unchanged, or the radio's own answer to the bulletin in it. Either
// way it has the same turns, and the same trail but for a true stamp.
spec fn Radio.follows_on(self, frame: Frame, now: Slot, earlier: Frame) -> Bool {
  station = @shelter.station
  is_relayed = may_relay(earlier, station, now) and identical(frame.message, earlier.message)
  is_answer = frame.message is :answer(answer)
    and may_answer(earlier, station, now, answer.acknowledges)
    and @is_own(answer, now)
    and answer.needs == @shelter.needs

  (is_relayed or is_answer)
    and identical(frame.turns, earlier.turns)
    and frame.trail == earlier.trail + [protocol.Stamp { station, slot: now, battery: @battery }]
}

spec fn Radio.is_own(self, answer: Answer, now: Slot) -> Bool {
  answer.shelter == @shelter.station
    and answer.sent_at == now
    and answer.battery == @battery
    and identical(answer.heard, @heard)
}

fn Radio.is_dead(self, now: Slot) -> Bool {
  @battery.charge == 0 or (@shelter.fails_at is some(slot) and slot <= now)
}

fn Radio.frame_for(self, duty: Duty, now: Slot) -> Frame {
  match duty {
    :sign_on => Frame { message: @greeting(now), trail: [], turns: Frozen.of(Map()) }
    :acknowledge(bulletin, poll) => @follow(poll, @answer(bulletin, @shelter.needs, now), now)
    :relay(frame) => @follow(frame, frame.message, now)
  }
}

fn Radio.follow(self, earlier: Frame, message: Message, now: Slot) -> Frame {
  stamp = protocol.Stamp { station: @shelter.station, slot: now, battery: @battery }
  Frame { message, trail: earlier.trail + [stamp], turns: earlier.turns }
}

fn Radio.greeting(self, now: Slot) -> Message {
  needs = @shelter.old_answer else return :call_sign
  @answer(@previous_bulletin, needs, now)
}

fn Radio.answer(self, bulletin: Int, needs: Str, now: Slot) -> Message {
  :answer(Frozen.of(Answer {
    shelter: @shelter.station,
    acknowledges: bulletin,
    needs,
    sent_at: now,
    battery: @battery,
    heard: @heard,
  }))
}
