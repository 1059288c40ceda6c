// The visit of whoever is connected under that name.
pub fn current_visit(outboxes: Outboxes, name: Str) -> Visit {
  Visit { name, number: outboxes.by_name.at(name).visit_number }
}
