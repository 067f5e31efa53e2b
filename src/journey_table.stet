// The only ways to the table of journeys. Even a count of its rows would give something away, so
// each read takes the User who is calling, and no write has a result.
part of state

pub fn State.journey_row(self, user: User, number: Int) -> Private<SavedJourney>? {
  @journeys.get((user.id, number))
}

// They're in the order of their numbers.
pub fn State.journey_rows(self, user: User) -> List<Private<SavedJourney>> {
  spec keys = @journey_keys(user)
  claim result.size == keys.size
  claim every i, key in keys { identical(@journeys.row(key), some(result[i])) }

  @journey_keys(user).map(key => @journeys.get(key) else panic("a listed journey is missing"))
}

fn State.journey_keys(self, user: User) -> List<(Text, Int)> {
  claim every key in result { key.0 == user.id and @journeys.row(key) is not none }
  claim every key: (Text, Int) {
    if key.0 == user.id and @journeys.row(key) is not none { result.has(key) }
  }

  claim result.strictly_sorted((a, b) => a.1 < b.1)

  @journeys.all().under(user.id).keys()
}

pub fn State.put_journey(edit self, rider: Str, saved: SavedJourney) {
  @journeys.put((rider, saved.number), Private(rider, saved))
}

pub fn State.remove_journey(edit self, rider: Str, number: Int) {
  @journeys.remove((rider, number))
}

// ## For journeys.stet

// That one journey now reads so, or is gone, and all the others are as they were.
pub spec fn State.changes_only_journey(
  self,
  before: State,
  rider: Text,
  number: Int,
  journey: Journey?,
) -> Bool {
  @journeys.differs_only_at(before.journeys, (rider, number)) and match journey {
    some(saved) => identical(
      @journeys.row((rider, number)),
      some(Private(rider, SavedJourney { number, journey: saved })),
    )
    none => @journeys.row((rider, number)) is none
  }
}

// ## For privacy.stet

// They may differ in any number of journeys, but in none of this user's, and in nothing else.
pub spec fn look_alike(one: State, other: State, user_id: Text) -> Bool {
  identical(other, State { ..one, journeys: other.journeys }) and every key: (Text, Int) {
    if key.0 == user_id { identical(one.journeys.row(key), other.journeys.row(key)) }
  }
}

pub proof fn same_journeys(one: State, other: State, user: User) {
  require look_alike(one, other, user.id)
  claim identical(one.journey_rows(user), other.journey_rows(user))

  same_members_sorted(one.journey_keys(user), other.journey_keys(user), (a, b) => a.1 < b.1)
}
