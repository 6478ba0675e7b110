// The record of a finished visit. It has its own copy of each chore's name and length, so it stays
// true if they're later changed.
import json { Json }
import time { Date }
import /share/rooms { Room }
import ./chore { Chore, Minutes, most_overdue_first }
import ./home { Note }
import ./plan
import ./visit { Visit, Work }

pub data ReportLine {
  key chore_id: Text,
  name: Text,
  room: Room,
  minutes: Minutes,
  was_pinned: Bool,
}

pub data Report {
  key visit_id: Text,
  day: Date,
  done: List<ReportLine>,
  skipped: List<ReportLine>,         // These were planned, and weren't done.
  set_aside: List<ReportLine> = [],  // These basics were left out on purpose, and weren't done.
  carried_ids: List<Text> = [],      // The skipped pins that went over to the next visit.
  note: Note,
}

// Everyone in the home may see all of a report, so it's sent just as it's saved.
pub Report is Json

pub fn Report.new(
  chores: [Chore],
  visit: Visit,
  work: Work,
  carried_ids: [Text],
  note: Note,
) -> Report {
  claim result.is_true_to(chores, visit, work) and result.visit_id == visit.id
  claim result.carried_ids == carried_ids
  claim every missed in result.skipped { plan.includes(work.plan.chores, missed.chore_id) }
  claim every chore in work.plan.remaining(chores) {
    work.done_ids.has(chore.id) or result.skipped.any(it => it.chore_id == chore.id)
  }

  queue = most_overdue_first(chores.map(it => work.plan.version_of(it)))
  planned = work.plan.remaining(chores)
  Report {
    visit_id: visit.id,
    day: work.day,
    done: queue.filter(it => work.done_ids.has(it.id)).map(it => line(it, visit)),
    skipped: planned.filter(it => not work.done_ids.has(it.id)).map(it => line(it, visit)),
    set_aside: chores
      .filter(it => visit.aside_ids.has(it.id) and not work.done_ids.has(it.id))
      .map(it => line(it, visit)),
    carried_ids,
    note,
  }
}

fn line(chore: Chore, visit: Visit) -> ReportLine {
  ReportLine {
    chore_id: chore.id,
    name: chore.details.name,
    room: chore.details.room,
    minutes: chore.details.minutes,
    was_pinned: visit.pins.has(chore.id),
  }
}

// It has each ticked chore as done. Of the rest, it has that visit's plan as skipped, and lists
// what was set aside.
pub spec fn Report.is_true_to(self, chores: [Chore], visit: Visit, work: Work) -> Bool {
  opaque
  queue = most_overdue_first(chores.map(it => work.plan.version_of(it)))
  @day == work.day
    and are_lines_for(@done, queue.filter(it => work.done_ids.has(it.id)), visit)
    and are_lines_for(
      @skipped,
      work.plan.remaining(chores).filter(it => not work.done_ids.has(it.id)),
      visit,
    )
    and are_lines_for(
      @set_aside,
      chores.filter(it => visit.aside_ids.has(it.id) and not work.done_ids.has(it.id)),
      visit,
    )
}

spec fn are_lines_for(lines: [ReportLine], chores: [Chore], visit: Visit) -> Bool {
  lines.size == chores.size and every i, chore in chores {
    lines[i].chore_id == chore.id
      and lines[i].name == chore.details.name
      and lines[i].minutes == chore.details.minutes
      and lines[i].was_pinned == visit.pins.has(chore.id)
  }
}
