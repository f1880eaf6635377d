// A task competes only once its prerequisites are placed, so one with more room may have taken its
// time by then. This finds such tasks, and has them give way when everything is placed again.
import graph
import ./precedence { Precedence }
import ./project { Project }
import ./ranking { Ranking }
import ./schedule { Schedule }

// For each task, the tighter tasks of its person that it lets go first.
pub type GivesWay = List<List<Size>>

// Makes each task that held up a tighter one give way to the last such task that may go ahead of
// it. Returns whether any did.
pub fn give_way(edit gives_way: GivesWay, schedule: Schedule, ranking: Ranking) -> Bool {
  rooms = List.filled_by(gives_way.size, task => ranking.room(schedule, task))
  for task, edit tighter in gives_way { tighter.retain(other => rooms[other] < rooms[task]) }

  var gave_way = List.filled(gives_way.size, false), batch = List<HeldUp>()
  for task in reverse schedule.tasks_by_turn() {
    roomier = in_the_way(schedule, task, other => {
      rooms[other] > rooms[task] and not gave_way[other] and ranking.may_go_ahead(task, other)
    })

    if roomier.is_empty() { continue }
    batch.push(HeldUp { task, roomier })
    if batch.size == precedence.batch_size {
      let_ahead(schedule.project, batch, edit gives_way, edit gave_way)
      batch.clear()
    }
  }

  let_ahead(schedule.project, batch, edit gives_way, edit gave_way)
  gave_way.has(true)
}

// A task, and those with more room that were in its way.
type HeldUp { task: Size, roomier: List<Size> }

// A roomier task gives way unless it just did, or has to be placed before the one that it held up.
fn let_ahead(project: Project, batch: [HeldUp], edit gives_way: GivesWay, edit gave_way: [Bool]) {
  var precedence = Precedence.new(wait_graph(project, gives_way), batch.map(held => Int(held.task)))
  for member, held in batch {
    for other in held.roomier {
      if not gave_way[other] and precedence.put_behind(other, member) {
        gives_way[other].push(held.task)
        gave_way[other] = true
      }
    }
  }
}

// Of the tasks that were placed before this one and took time that it waited for, returns those
// that match. One that's split may be there several times.
fn in_the_way(schedule: Schedule, task: Size, matches: fn(Size) -> Bool) -> List<Size> {
  work = schedule.project.tasks[task].work else return []
  placement = schedule.placement(task)
  calendar = schedule.project.people[work.person].calendar
  agenda = schedule.agendas[work.person]
  first = agenda.first_after(calendar.worked_before(placement.ready.at))
  end = agenda.first_after(calendar.worked_before(placement.finish))
  agenda.bookings[first..end].filter_map(booking => {
    other = booking.task
    if matches(other) and schedule.placement(other).turn < placement.turn { other } else { none }
  })
}

// Returns a graph with an edge from each task to each that has to be placed before it.
pub fn wait_graph(project: Project, gives_way: GivesWay) -> graph.Graph {
  graph.Graph.filled_by(project.tasks.size, (edges, task) => {
    for before in project.tasks[task].prerequisites { edges.add(before.task) }
    for tighter in gives_way[task] { edges.add(tighter) }
  })
}
