// The commander's list of lines that are naturally different.
part of state

const max_ignore_rules = 200

pub data RuleView is Json { id: Text, path: Text, line: Text }

pub fn State.all_ignore_rules(self, by: Responder) -> List<RuleView> {
  @ignore_rules.all().under(by.incident).to_list().map((((_, id), rule)) => view_of_rule(id, rule))
}

pub fn State.add_ignore_rule(edit self, by: Commander, id: Str, rule: Rule) -> RuleView {
  if @ignore_rules.count_under(by.incident) >= max_ignore_rules {
    fail over_quota("an incident has at most {max_ignore_rules} ignore rules")
  }

  @ignore_rules.insert((by.incident, id), rule)
  view_of_rule(id, rule)
}

pub fn State.remove_ignore_rule(edit self, by: Commander, id: Str) {
  if not @ignore_rules.has((by.incident, id)) { fail error.not_found() }
  @ignore_rules.remove((by.incident, id))
}

fn view_of_rule(id: Str, rule: Rule) -> RuleView {
  RuleView { id, path: rule.path, line: rule.line }
}
