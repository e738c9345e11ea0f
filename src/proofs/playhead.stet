// Which run a playhead is in, and where.
part of playhead

spec fn Upcoming.index(self) -> Int { @all.size - @later.remaining().size - 1 }

pub spec fn Playhead.events(self) -> [Event] { @upcoming.all }

pub spec fn Playhead.is_same_run(self, other: Playhead) -> Bool {
  identical(@program, other.program) and @events() == other.events()
}

pub spec fn Playhead.is_last(self) -> Bool { moment(@program, @events(), @steps + 1) is none }
