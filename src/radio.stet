// One simulated field radio. It knows no routes, and only takes the turns that the base gives it.
import sorted { SortedMap }
import ./field { Shelter }
import ./protocol {
  Answer, Battery, Cargo, Contact, Frame, Message, Reception, Slot, Station, has_turn, turns_of,
}

pub type Radio {
  pub readonly shelter: Shelter,
  battery: Battery,
  previous_bulletin: Int,
  heard: Map<Station, Contact> = Map(),
  duties: SortedMap<Slot, Duty>,
  sign_on_slots: ProofOnly<List<Slot>>,
  received: ProofOnly<List<Reception>> = proof_only([]),  // all that it has ever heard
}
  // It never changes its name, or any other setting.
  claim every method {
    @shelter == old @shelter
      and @previous_bulletin == old @previous_bulletin
      and @sign_on_slots == old @sign_on_slots
  }
  claim @duties.is_valid()
  // Apart from signing on, each duty is a turn that came with a frame that the radio heard.
  claim every entry in @duties.entries() {
    match entry.value {
      :sign_on => @sign_on_slots.has(entry.key)
      :bundle(bundle) => is_loaded_from(@received, @shelter.station, entry.key, bundle)
      else => any reception in @received {
        gives_duty(reception.frame, @shelter.station, entry.key, entry.value)
      }
    }
  }
  // Each contact that it will report is one that it had.
  claim every speaker, contact in @heard {
    any reception in @received {
      reception.speaker == speaker and reception.contact == contact
    }
  }

type Duty =
  | sign_on
  | acknowledge(bulletin: Int, poll: Frozen<Frame>)
  | relay_poll(Frozen<Frame>)
  | bundle(Bundle)

// Whose answers a turn is for, and those that have arrived. It's a duty once the first one has.
data Bundle { shelters: List<Station>, arrived: Map<Station, Frozen<Frame>> = Map() }

spec fn gives_duty(frame: Frame, station: Station, slot: Slot, duty: Duty) -> Bool {
  match duty {
    :sign_on | :bundle(_) => false
    :acknowledge(number, poll) =>
      identical(poll.value, frame) and may_answer(frame, station, slot, number)
    :relay_poll(poll) => identical(poll.value, frame) and may_relay(frame, station, slot)
  }
}

// Each answer in the bundle is its shelter's, just as it was heard, and came with this very turn.
spec fn is_loaded_from(
  received: [Reception],
  station: Station,
  slot: Slot,
  bundle: Bundle,
) -> Bool {
  not bundle.arrived.is_empty() and every shelter, frame in bundle.arrived {
    shelter != station
      and bundle.shelters.has(shelter)
      and answer_by(frame) == shelter
      and has_turn(frame.turns, station, :bundle(bundle.shelters), slot)
      and any reception in received { identical(reception.frame, frame) }
  }
}

spec fn answer_by(frame: Frame) -> Station? {
  if frame.message is :answer(answer) { answer.shelter } else { none }
}

// The frame is a poll with this bulletin, and calls on the station to answer in this slot.
spec fn may_answer(frame: Frame, station: Station, slot: Slot, number: Int) -> Bool {
  frame.message is :poll(bulletin)
    and bulletin.number == number
    and has_turn(frame.turns, station, :own_answer, slot)
}

// The frame is a poll or another's answer, and asks the station to pass it on in this slot.
spec fn may_relay(frame: Frame, station: Station, slot: Slot) -> Bool {
  match frame.message {
    :call_sign => false
    :poll(_) => has_turn(frame.turns, station, :poll, slot)
    :answer(answer) => answer.shelter != station and any turn in turns_of(frame.turns, station) {
      turn.slot == slot and turn.cargo is :bundle(shelters) and shelters.has(answer.shelter)
    }
  }
}

pub fn Radio.new(shelter: Shelter, shelter_count: Size, previous_bulletin: Int) -> Radio {
  claim result.shelter == shelter and result.battery == shelter.battery
  claim result.previous_bulletin == previous_bulletin and result.received.is_empty()
  claim result.sign_on_slots == protocol.sign_on_slots(shelter.station, shelter_count)

  var duties = SortedMap<Slot, Duty>()
  slots = protocol.sign_on_slots(shelter.station, shelter_count)
  for slot in slots { _ = duties.put(slot, :sign_on) }

  Radio {
    shelter,
    battery: shelter.battery,
    previous_bulletin,
    duties,
    sign_on_slots: proof_only(slots),
  }
}

pub fn Radio.next_turn(self) -> Slot? { @duties.first()?.key }

pub fn Radio.hear(edit self, reception: Reception) {
  claim identical(@received, old @received + [reception])

  // Listening uses no charge.
  claim @battery == old @battery

  @received = proof_only(@received + [reception])
  @heard[reception.speaker] = reception.contact
  frame = reception.frame
  match frame.message {
    :call_sign => {}
    :poll(bulletin) => {
      @take_turns(reception, :poll, :relay_poll(frame))
      @take_turns(reception, :own_answer, :acknowledge(bulletin.number, frame))
    }
    :answer(answer) => if answer.shelter != @shelter.station {
      @load_bundles(reception, answer.shelter)
    }
  }
}

// A turn is taken once, with the first copy that arrived, however many more are overheard.
fn Radio.take_turns(edit self, reception: Reception, cargo: Cargo, duty: Duty) {
  proved require any earlier in @received { identical(earlier, reception) }
  proved require every slot: Slot {
    if has_turn(reception.frame.turns, @shelter.station, cargo, slot) {
      gives_duty(reception.frame, @shelter.station, slot, duty)
    }
  }

  for turn in turns_of(reception.frame.turns, @shelter.station) {
    if turn.cargo == cargo and turn.slot > reception.contact.slot and not @duties.has(turn.slot) {
      _ = @duties.put(turn.slot, duty)
    }
  }
}

// Puts the shelter's answer in each bundle that's still to go and is to carry it. Here too, it's
// the first copy that's kept.
fn Radio.load_bundles(edit self, reception: Reception, shelter: Station) {
  proved require any earlier in @received { identical(earlier, reception) }
  proved require shelter != @shelter.station and answer_by(reception.frame) == shelter

  for turn in turns_of(reception.frame.turns, @shelter.station) {
    :bundle(shelters) = turn.cargo else continue
    if turn.slot <= reception.contact.slot or not shelters.has(shelter) { continue }

    var duty = @duties.remove(turn.slot) else :bundle(Bundle { shelters })
    if edit duty is :bundle(bundle) and bundle.shelters == shelters {
      _ = bundle.arrived.get_or_insert(shelter, reception.frame)
    }

    _ = @duties.put(turn.slot, duty)
  }
}

// Returns the frames that the radio sends in this slot, if any. It doesn't look at its reserve,
// since keeping to that is the base's job.
pub fn Radio.speak(edit self, now: Slot) -> List<Frozen<Frame>> {
  // It sends only to sign on, or in a turn that it was given with a frame that it heard.
  claim every frame in result {
    (old self).is_sign_on(frame, now)
      or any reception in @received { (old self).follows_on(frame, now, reception.frame) }
  }

  // Only other shelters' answers go together, each once, and no more than the base's turns allow.
  claim if result.size > 1 {
    every frame in result {
      answer_by(frame) is some(shelter) and shelter != @shelter.station
    }
  }

  claim result.all_distinct(frame => answer_by(frame))
  claim every bundle_size: protocol.BundleSize {
    if result.size > 0 and protocol.limits_bundles(result[0].turns, bundle_size) {
      result.size <= bundle_size
    }
  }

  // A send costs one unit of charge, however much it carries, and nothing else does.
  claim @battery.charge == old @battery.charge - Int(not result.is_empty())
  claim @battery.reserve == old @battery.reserve

  // A radio that works never misses a turn that it has taken on.
  claim (not result.is_empty()) == ((old @duties).has(now) and not (old self).is_dead(now))
  claim identical(@received, old @received)

  duty = @duties.remove(now) else return []
  if @is_dead(now) { return [] }

  frames = @frames_for(duty, now)
  prove if duty is :bundle(bundle) { frames.size <= bundle.shelters.size } by {
    if duty is :bundle(loaded) {
      pigeonhole(loaded.arrived.keys(), shelter => shelter, loaded.shelters)
    }
  }

  prove if duty is :bundle(bundle) {
    has_turn(frames[0].turns, @shelter.station, :bundle(bundle.shelters), now)
  }

  @battery.charge -= 1
  frames
}

// A call sign, or an answer to the previous bulletin, which gives nobody a turn.
spec fn Radio.is_sign_on(self, frame: Frame, now: Slot) -> Bool {
  @sign_on_slots.has(now)
    and frame.trail.is_empty()
    and frame.turns.is_empty()
    and (frame.message is :call_sign
      or (frame.message is :answer(answer)
        and @is_own(answer, now)
        and answer.acknowledges == @previous_bulletin))
}

// The earlier frame's message unchanged, or the radio's own answer to the bulletin in it. Either
// way it has the same turns, and the same trail but for a true stamp.
spec fn Radio.follows_on(self, frame: Frame, now: Slot, earlier: Frame) -> Bool {
  station = @shelter.station
  is_relayed = may_relay(earlier, station, now) and identical(frame.message, earlier.message)
  is_answer = frame.message is :answer(answer)
    and may_answer(earlier, station, now, answer.acknowledges)
    and @is_own(answer, now)
    and answer.needs == @shelter.needs

  (is_relayed or is_answer)
    and identical(frame.turns, earlier.turns)
    and frame.trail == earlier.trail + [protocol.Stamp { station, slot: now, battery: @battery }]
}

spec fn Radio.is_own(self, answer: Answer, now: Slot) -> Bool {
  answer.shelter == @shelter.station
    and answer.sent_at == now
    and answer.battery == @battery
    and identical(answer.heard, @heard)
}

fn Radio.is_dead(self, now: Slot) -> Bool {
  @battery.charge == 0 or (@shelter.fails_at is some(slot) and slot <= now)
}

fn Radio.frames_for(self, duty: Duty, now: Slot) -> List<Frozen<Frame>> {
  match duty {
    :sign_on => [Frozen.of(Frame { message: @greeting(now), trail: [], turns: Frozen.of(Map()) })]
    :acknowledge(bulletin, poll) => [@follow(poll, @answer(bulletin, @shelter.needs, now), now)]
    :relay_poll(poll) => [@follow(poll, poll.message, now)]
    :bundle(bundle) => bundle.arrived.values().map(frame => @follow(frame, frame.message, now))
  }
}

fn Radio.follow(self, earlier: Frame, message: Message, now: Slot) -> Frozen<Frame> {
  stamp = protocol.Stamp { station: @shelter.station, slot: now, battery: @battery }
  Frozen.of(Frame { message, trail: earlier.trail + [stamp], turns: earlier.turns })
}

fn Radio.greeting(self, now: Slot) -> Message {
  needs = @shelter.old_answer else return :call_sign
  @answer(@previous_bulletin, needs, now)
}

fn Radio.answer(self, bulletin: Int, needs: Str, now: Slot) -> Message {
  :answer(Frozen.of(Answer {
    shelter: @shelter.station,
    acknowledges: bulletin,
    needs,
    sent_at: now,
    battery: @battery,
    heard: @heard,
  }))
}
