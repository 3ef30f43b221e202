// Runs an agenda's jobs on workers that take turns, on one core.
//
// A proof can't see through a lock. But cores share only the agenda, and its lock lets in one at a
// time. So whatever real cores do is what these workers do in some order of turns, and the claim
// here is about every order.
import ./agenda { Agenda, Job, Pace, Report }
import ./inspection { Finding }
import ./model { Goal }
import ./paster as pasting { Paster }
import ./tile { Place }
import ./transfers { reads_agree_with, writes_make }
import ./worker { Worker, has_pasted }

part proofs/turns

pub spec data File { bytes: List<u8> }

// Whether the writes so far make up the whole of the goal's file, with nothing wrong or beyond it.
pub spec fn has_written(goal: Goal) -> Bool {
  any file: File { goal.is_met_by(file.bytes) and writes_make(file.bytes, 0) }
}

// There's a worker for each of the pace's cores. `turns` says which goes next, and after that they
// go in rotation. The other parameters are as in `thinning.stream`.
pub fn take_turns<E>(
  width: Size,
  height: Size,
  pace: Pace,
  turns: [u8],
  header: [u8],
  read: fn(Size, edit [u8]) fails E,
  write: fn(Size, [u8]) fails E,
  sync: fn() fails E,
) -> List<Finding> {
  // Whichever scan was read, what's written is the header and then that scan's center lines.
  claim every goal: Goal {
    if succeeds and goal.is_for(width, height, header) and reads_agree_with(goal.scan) {
      has_written(goal)
    }
  }

  new_paster = Paster(width, height, header)
  spec var paster = new_paster
  spec var holder = 0
  var agenda = Agenda(height, pace, new_paster), turn: Size = 0
  var workers = List.filled_by(pace.cores, _ => Worker(width, height))
  var reports = List<Report?>.filled(pace.cores, Report.idle)  // none once a worker has stopped
  while reports.any(report => report is not none) {
    invariant every worker in workers { worker.size() == (width, height) }
    invariant has_one_paster(agenda, reports, paster, holder) and writes_make(paster.sent, 0)
    invariant every goal: Goal {
      if goal.is_for(width, height, header) and reads_agree_with(goal.scan) {
        is_on_course(goal, agenda, reports, paster)
      }
    }

    core = Size(turns.get(turn) else u8.wrap(turn)) % pace.cores
    turn += 1
    spec before = State { agenda, reports, paster }
    report = reports[core].take() else continue
    job = agenda.next(report)
    spec given = job
    if job is not :stop { reports[core] = workers[core].do(job, read, write, sync) }
    spec paster = if reports[core] is some(:pasted(after)) { after } else { paster }
    spec holder = if given is :paste(_, _) { core } else { holder }
    proof stays_on_course(before, core, given, State { agenda, reports, paster })
  }

  spec last = agenda
  findings = agenda.finish()
  proof ends_with_the_file(last, reports, paster)
  prove writes_make(File { bytes: paster.sent }.bytes, 0)
  findings
}
