// A sheet that's known to have a plan. The page shows, saves and undoes to nothing else.
import ./plan { Plan, conflict_in, has_a_plan }
import ./sheet { Sheet }

pub type SoundSheet { pub readonly sheet: Sheet }
  claim has_a_plan(@sheet)

pub fn SoundSheet.new(take sheet: Sheet) -> SoundSheet {
  proved require has_a_plan(sheet)

  SoundSheet { sheet }
}

pub fn if_sound(sheet: Sheet) -> SoundSheet? {
  claim if has_a_plan(sheet) { result?.sheet == sheet }

  if conflict_in(sheet) is none { SoundSheet(sheet) } else { none }
}

pub fn SoundSheet.plan(self) -> Plan {
  claim result.sheet == @sheet
  claim never panics except [prelude.Slice.sum]

  Plan(@sheet) catch _ { never }
}
