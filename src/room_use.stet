// A room's minutes, added up by category.
import ./day { Activity, RoomDay }
import ./span { Span, covers, minutes_per_day }

pub type RoomUse {
  pub readonly open: Int = 0,
  pub readonly in_block: Int = 0,
  pub readonly spillover: Int = 0,
  pub readonly turnover: Int = 0,
  pub readonly idle: Int = 0,
  pub readonly calibration: Int = 0,  // the part of `idle` in which the laser was being calibrated
  pub readonly after_hours: Int = 0,  // cases while the room was closed, which are in no category
}
  claim @in_block + @spillover + @turnover + @idle == @open
  claim 0 <= @in_block and 0 <= @spillover and 0 <= @turnover and 0 <= @calibration <= @idle

pub fn RoomUse.new() -> RoomUse {
  claim result.open == 0 and result.after_hours == 0

  RoomUse {}
}

// Names each of a RoomUse's figures, so that one claim can be about all of them.
pub type Figure = open | activity(Activity) | calibration | after_hours

internal spec fn RoomUse.minutes(self, figure: Figure) -> Int {
  match figure {
    :open => @open
    :activity(:in_block) => @in_block
    :activity(:spillover) => @spillover
    :activity(:turnover) => @turnover
    :activity(:idle) => @idle
    :calibration => @calibration
    :after_hours => @after_hours
  }
}

spec fn counts_toward(figure: Figure, day: RoomDay, calibrations: [Span], minute: Int) -> Bool {
  is_open = any span in day.hours { span.has(minute) }
  match figure {
    :open => is_open
    :activity(activity) => is_open and day.activity(minute) == activity
    :calibration => is_open
      and day.activity(minute) is :idle
      and any span in calibrations { span.has(minute) }
    :after_hours => not is_open and any case in day.cases { case.span.has(minute) }
  }
}

// Counts the day's minutes before `end` that belong in the figure.
pub spec fn figure_minutes(figure: Figure, day: RoomDay, calibrations: [Span], end: Int) -> Int {
  range_list(0, end).count(minute => counts_toward(figure, day, calibrations, minute))
}

pub fn RoomUse.add_day(edit self, day: RoomDay, calibrations: [Span]) {
  claim every figure: Figure {
    @minutes(figure)
      == (old self).minutes(figure) + figure_minutes(figure, day, calibrations, minutes_per_day)
  }

  for minute in 0..minutes_per_day {
    invariant every figure: Figure {
      @minutes(figure)
        == (old self).minutes(figure) + figure_minutes(figure, day, calibrations, minute)
    }

    activity = day.activity(minute)
    if covers(day.hours, minute) {
      @add_open_minute(activity, covers(calibrations, minute))
    } else if activity is not :idle {
      @after_hours += 1
    }
  }
}

fn RoomUse.add_open_minute(edit self, activity: Activity, is_calibrating: Bool) {
  @open += 1
  match activity {
    :in_block => @in_block += 1
    :spillover => @spillover += 1
    :turnover => @turnover += 1
    :idle => {
      @idle += 1
      if is_calibrating { @calibration += 1 }
    }
  }
}
