// What a report has to say, in terms of the clinic's records, for the claims on `analyze`.
part of report

spec fn is_reported(date: Date, clinic: Clinic, through: Date, months: Int) -> Bool {
  date <= through
    and 12 * (through.year - date.year) + through.month - date.month < months
    and (any visit in clinic.visits { visit.date <= date })
    and any visit in clinic.visits { date <= visit.date }
}

spec fn Period.dates(self) -> [Date] { @first.through(@last) }

spec fn is_sound_day(clinic: Clinic, room: Str, date: Date) -> Bool {
  clinic.has_no_clash(room, date) and clinic.releases_are_held(room, date)
}

spec fn room_minutes(figure: Figure, clinic: Clinic, policy: Policy, room: Str, date: Date) -> Int {
  day = clinic.day_of(room, date, policy.turnover_allowance) else return 0
  figure_minutes(figure, day, calibrations_on(clinic.calibrations, room, date), minutes_per_day)
}

spec fn is_use_of_room(
  use: RoomUse,
  clinic: Clinic,
  policy: Policy,
  room: Str,
  dates: [Date],
) -> Bool {
  every figure: Figure {
    use.minutes(figure) == dates.sum(date => room_minutes(figure, clinic, policy, room, date))
  }
}
