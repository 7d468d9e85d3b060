// Proves that a part only fails within the life that the handbook gives it. Nothing calls this
// code.
part of workshop

// Everything that can be done to a workshop, outside a replay.
pub type Event =
  | book(Part)
  | cancel(Part)
  | inspect
  | renew(List<Part>)
  | work(running: List<Machine>, minute: Minute)
  | report(Day)

// Watches one part through any events, and counts as a player would: each minute that its machine
// works once a report has listed its symptom. It only fails inside the handbook's range, it fails
// at most once, and never after it has been inspected.
pub fn fails_only_within_its_life(
  machines: [Machine],
  edit rng: Rng,
  part: Part,
  events: [Event],
) -> Bool {
  proved require are_distinct(machines)
  claim result

  var workshop = Workshop(machines, edit rng), worked = 0, is_new = false
  for event in events {
    invariant workshop.has_each_part_once()
    invariant workshop.is_as_watched(part, worked, is_new)

    match event {
      :book(booked) => workshop.book(booked) catch _ {}
      :cancel(booked) => workshop.cancel(booked)
      :inspect => if workshop.inspect().any(inspection => inspection.part == part) { is_new = true }
      :renew(parts) => workshop.renew(parts)
      :report(day) => workshop.listen(day)
      :work(running, minute) => {
        if has_symptom(workshop.symptoms, part) and running.has(part.machine) { worked += 1 }
        if workshop.wear(running, minute).any(breakdown => breakdown.part == part) {
          if is_new or worked < part.kind.shortest or worked > part.kind.longest { return false }
          is_new = true
        }
      }
    }
  }

  true
}

spec fn Workshop.is_as_watched(self, part: Part, worked: Int, is_new: Bool) -> Bool {
  every each in @fitted {
    if each.part == part {
      match each.condition {
        :sound => true
        :wearing(_, noise) => not is_new
          and worked == 0
          and not has_symptom(@symptoms, part)
          and noise.is_in_range(part.kind, 0)
        :noisy(_, noise) => not is_new and noise.is_in_range(part.kind, worked)
      }
    }
  }
}
