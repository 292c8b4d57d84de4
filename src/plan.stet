// What the coordinator asks for, and who can be asked: the crews and the roster.
import json { Json }
import time
import unicode
import zone

pub data Plan { incident: Name, crews: List<Crew>, roster: List<Responder> }
pub Plan is Json

pub data Crew {
  name: Name,
  jetty: Name,
  departs: Departure,
  barrier_handlers: HandlerCount,
  language: Name,
  // The phone number of the only person who may pilot it. It isn't a Phone, so that a badly written
  // one is refused like any other that's not on the roster, with the crew's name.
  pilot: Text? = none,
}

pub data Responder {
  name: Name,
  phone: Phone,
  skills: List<Skill> = [],
  languages: List<Name> = [],
  // By jetty. A responder can't reach one that isn't listed.
  travel_minutes: Map<Text, u16>,
}

pub type Skill = pilot | barrier
pub type Role = pilot | barrier_handler | speaker

pub type HandlerCount = u8 where it >= 1, "must be at least 1"
pub type Name = Text where is_name(it), "must be one line, and not blank"

// A number has only one spelling, so the same person can't be listed twice without it showing.
pub type Phone = Text where is_phone(it), "must be + and then digits, as in +447700900123"

fn is_name(text: Str) -> Bool {
  not text.is_blank() and not text.char_list().any(c => c.is_unsafe_to_print())
}

fn is_phone(text: Str) -> Bool {
  text.strip_prefix("+") is some(digits)
    and not digits.is_empty()
    and digits.bytes.all(byte => byte.is_digit())
}

// The offset is kept so that people are told the time as the coordinator wrote it.
pub data Departure { at: Moment, offset: time.Offset = 0 }

pub Departure is Shown, FromText {
  misfit = "must be a time such as 2027-03-01T14:30:00+01:00"

  fn text(self) -> Text { time.Timestamp.of(@at).format_with_offset(@offset) }

  fn read(text: Str) -> Departure? {
    (timestamp, offset) = time.Timestamp.parse_zoned(text) catch _ { return none }
    Departure { at: timestamp.moment(), offset }
  }
}

// As in "14:30 on 1 March".
pub fn Departure.local_time(self) -> Text { zone.format("%H:%M on %-d %B", @at + 1m * @offset) }

// ## Seats

// Seat 0 is the pilot's, the barrier handlers' come next, and the speaker's is the last.
pub fn Crew.seat_count(self) -> Size { Int(@barrier_handlers) + 2 }

pub fn Crew.role_of(self, seat: Int) -> Role {
  if seat == 0 { :pilot } else if seat <= @barrier_handlers { :barrier_handler } else { :speaker }
}

pub fn Crew.title_of(self, role: Role) -> Text {
  match role {
    :pilot => "pilot"
    :barrier_handler => "barrier handler"
    :speaker => "{@language} speaker"
  }
}

// The time that's allowed for an assignment to arrive and be read.
pub const notice = 1m

pub fn Responder.is_qualified(self, crew: Crew, role: Role) -> Bool {
  match role {
    :pilot => @skills.has(:pilot) and (crew.pilot is none or crew.pilot == @phone)
    :barrier_handler => @skills.has(:barrier)
    :speaker => @languages.has(crew.language)
  }
}

pub fn Responder.travel_time(self, crew: Crew) -> Duration? {
  1m * Int(try @travel_minutes.get(crew.jetty))
}

// The latest that one of the crew's members can set off.
pub fn Responder.set_off_by(self, crew: Crew) -> Moment {
  crew.departs.at - (@travel_time(crew) else panic("a member can reach the jetty"))
}

// Whether an assignment that's issued at `now` gets them to the jetty before the boat leaves.
pub fn Responder.can_reach(self, crew: Crew, now: Moment) -> Bool {
  @travel_time(crew) is some(travel) and now + notice + travel <= crew.departs.at
}

pub fn Responder.can_fill(self, crew: Crew, role: Role, now: Moment) -> Bool {
  @is_qualified(crew, role) and @can_reach(crew, now)
}

// ## Reading a plan

pub type Mistake =
  | malformed(json.Error)
  | no_crews
  | repeated_crew(Text)
  | repeated_phone(Text)
  | two_spellings(Text, Text)
  | unlisted_pilot(crew: Text, phone: Text)
  | unable_pilot(crew: Text, phone: Text, lacks: List<Text>)

pub Mistake is Shown {
  fn text(self) -> Text {
    match self {
      :malformed(e) => "{e}"
      :no_crews => "there are no crews"
      :repeated_crew(name) => "two crews are named {name}"
      :repeated_phone(phone) => "two responders have the phone number {phone}"
      :two_spellings(first, second) => "\"{first}\" is also spelled \"{second}\""
      :unlisted_pilot(crew, phone) => "crew {crew}'s pilot, \"{phone}\", isn't on the roster"
      :unable_pilot(crew, phone, lacks) => "crew {crew}'s pilot, \"{phone}\", {lacks.join(" and ")}"
    }
  }
}

pub fn parse(source: [u8]) -> Plan {
  claim if succeeds { result.roster.all_distinct(responder => responder.phone) }
  claim if succeeds { result.lists_its_pilots() }

  plan = json.decode_strict<Plan>(source) catch e { fail Mistake.malformed(e) }
  if plan.crews.is_empty() { fail Mistake.no_crews }

  var names = Set<Text>(), phones = Set<Text>(), jetties = Spellings {}, languages = Spellings {}
  for crew in plan.crews {
    if not names.add(unicode.name_key(crew.name)) { fail Mistake.repeated_crew(crew.name) }
    jetties.add(crew.jetty)
    languages.add(crew.language)
  }

  for responder in plan.roster {
    if not phones.add(responder.phone) { fail Mistake.repeated_phone(responder.phone) }
    for jetty, _ in responder.travel_minutes { jetties.add(jetty) }
    for language in responder.languages { languages.add(language) }
  }

  plan.check_pilots()
  plan
}

pub spec fn Plan.lists_its_pilots(self) -> Bool {
  every crew in @crews {
    if crew.pilot is some(phone) {
      any responder in @roster { responder.phone == phone }
    }
  }
}

pub fn Plan.check_pilots(self) {
  claim succeeds == @lists_its_pilots()

  for crew in @crews {
    if crew.pilot is some(phone) and @responder_with(phone) is none {
      fail Mistake.unlisted_pilot(crew.name, phone)
    }
  }
}

pub spec fn Plan.names_able_pilots(self) -> Bool {
  every crew in @crews {
    if crew.pilot is some(phone) {
      any responder in @roster {
        responder.phone == phone
          and responder.skills.has(:pilot)
          and responder.travel_minutes.has(crew.jetty)
      }
    }
  }
}

// This isn't part of `parse`, since a callout that was saved with such a pilot can still be resumed
// with its plan.
pub fn Plan.check_pilots_are_able(self) {
  claim if succeeds { @names_able_pilots() }
  claim if @names_able_pilots() and @roster.all_distinct(responder => responder.phone) { succeeds }

  for crew in @crews {
    phone = crew.pilot else continue
    named = @responder_with(phone) else fail Mistake.unlisted_pilot(crew.name, phone)
    var lacks = List<Text>()
    if not named.skills.has(:pilot) { lacks.push("lacks the pilot skill") }
    if named.travel_time(crew) is none { lacks.push("has no travel time to {crew.jetty}") }
    if not lacks.is_empty() { fail Mistake.unable_pilot(crew.name, phone, lacks) }
  }
}

pub fn Plan.responder_with(self, phone: Str) -> read Responder? {
  @roster.first_where(responder => responder.phone == phone)
}

// Jetties and languages are compared exactly, so "gaelic" beside "Gaelic" would silently leave
// someone out of the search.
type Spellings { by_key: Map<Text, Text> = Map() }

fn Spellings.add(edit self, name: Str) {
  first = @by_key.get_or_insert(unicode.name_key(name), name)
  if first != name { fail Mistake.two_spellings(first, name) }
}
