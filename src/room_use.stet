// A room's minutes, added up by category.
import ./day { Activity, RoomDay }
import ./span { Span, covers, minutes_per_day }

pub type RoomUse {
  pub readonly open: Int = 0,
  pub readonly in_block: Int = 0,
  pub readonly spillover: Int = 0,
  pub readonly turnover: Int = 0,
  pub readonly idle: Int = 0,
  pub readonly calibration: Int = 0,  // the part of `idle` in which the laser was being calibrated
  pub readonly after_hours: Int = 0,  // cases while the room was closed, which are in no category
}
  claim @in_block + @spillover + @turnover + @idle == @open
  claim 0 <= @in_block and 0 <= @spillover and 0 <= @turnover and 0 <= @calibration <= @idle

pub fn RoomUse.new() -> RoomUse {
  claim result.open == 0

  RoomUse {}
}

// Counts the minutes before `end` in which the room is open.
spec fn open_minutes(day: RoomDay, end: Int) -> Int {
  range_list(0, end).count(minute => covers(day.hours, minute))
}

pub fn RoomUse.add_day(edit self, day: RoomDay, calibrations: [Span]) {
  claim @open == old @open + open_minutes(day, minutes_per_day)

  for minute in 0..minutes_per_day {
    activity = day.activity(minute)
    if covers(day.hours, minute) {
      @add_open_minute(activity, covers(calibrations, minute))
    } else if activity is not :idle {
      @after_hours += 1
    }
  }
}

fn RoomUse.add_open_minute(edit self, activity: Activity, is_calibrating: Bool) {
  @open += 1
  match activity {
    :in_block => @in_block += 1
    :spillover => @spillover += 1
    :turnover => @turnover += 1
    :idle => {
      @idle += 1
      if is_calibrating { @calibration += 1 }
    }
  }
}
