// The time that's measured. It includes its start and not its end, so that windows which are laid
// end to end count nothing twice.
pub data Window { start: Moment, end: Moment } where start <= end

pub fn Window.has(self, moment: Moment) -> Bool { @start <= moment < @end }

pub fn Window.length(self) -> Duration { @end - @start }

pub spec fn Window.has_tick(self, tick: Int) -> Bool { @start.micros() <= tick < @end.micros() }

pub spec fn Window.ticks(self) -> [Int] { range_list(@start.micros(), @end.micros()) }

// Whether two windows, laid end to end, make up a whole one.
pub spec fn is_cut(whole: Window, first: Window, second: Window) -> Bool {
  whole.start == first.start and first.end == second.start and second.end == whole.end
}
