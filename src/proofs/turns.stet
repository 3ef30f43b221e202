// At each turn, all the work in hand is right, and somebody has each place with ink.
part of turns

// `paster` is the one paster, wherever it is.
spec data State { agenda: Agenda, reports: List<Report?>, paster: Paster }

spec fn has_one_paster(agenda: Agenda, reports: [Report?], paster: Paster, holder: Int) -> Bool {
  paster.next_band == agenda.next_to_paste
    and (agenda.paster is none or identical(agenda.paster, some(paster)))
    and every core, report in reports {
      if report is some(:pasted(held)) {
        core == holder and identical(held, paster) and agenda.paster is none
      }
    }
}

spec fn is_to_be_reported(reports: [Report?], place: Place) -> Bool {
  any report in reports { report is some(done) and done.has(place) }
}

spec fn is_on_course(goal: Goal, agenda: Agenda, reports: [Report?], paster: Paster) -> Bool {
  agenda.is_right(goal.scan)
    and paster.is_right(goal)
    and (every report in reports {
      if report is some(done) { done.is_right(goal.scan) }
    })
    and every place: Place {
      if place.band < agenda.found() and place.has_ink(goal.scan) {
        agenda.has(place) or is_to_be_reported(reports, place) or paster.has_place(goal, place)
      }
    }
}

proof fn stays_on_course(before: State, core: Int, job: Job, after: State) {
  require 0 <= core < before.reports.size, after.reports.size == before.reports.size
  require every other, report in before.reports {
    other == core or identical(after.reports[other], report)
  }

  spec (given, done) = (before.reports[core] else :idle, after.reports[core] else :idle)

  require if job is :paste(_, bands) {
    has_pasted(after.paster, before.paster, bands)
      and before.paster.next_band == before.agenda.next_to_paste
  } else {
    identical(after.paster, before.paster) and every place: Place {
      if job.has(place) { done.has(place) }
    }
  }

  claim every goal: Goal {
    if is_on_course(goal, before.agenda, before.reports, before.paster)
        and after.agenda.carries_on(before.agenda, given, job, goal.scan)
        and done.is_right(goal.scan) {
      is_on_course(goal, after.agenda, after.reports, after.paster)
    }
  }
}

proof fn ends_with_the_file(agenda: Agenda, reports: [Report?], paster: Paster) {
  require agenda.has_nothing_in_hand(), every report in reports { report is none }
  require paster.has_written_all(), paster.next_band == agenda.next_to_paste
  claim every goal: Goal {
    if is_on_course(goal, agenda, reports, paster) { goal.is_met_by(paster.sent) }
  } by {
    pasting.meets_the_goal(goal, paster)
  }
}
