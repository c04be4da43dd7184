// Edits that land together or not at all.
import ./answer { Group, Proposal }
import ./document { Document, Ticket }
import ./merge { Batch, Merged, Suggestion, are_apart, are_clear_of, fit_together, is_blocker }
import ./outcome { Outcome, is_allowed, lands }
import ./span { Span }

pub type Verdict = outside | invalid | stale | set_aside | included

// Accounts for a group that was sent. Only one that's set aside has the last two fields.
pub data GroupReport {
  source: Text,
  label: Text,
  status: Verdict,
  edits: List<Suggestion>? = none,  // as they'd have been if it were included
  collides_with: Text? = none,
}

// ## What a reply has to say about a group

// A group, with the plugin that sent it.
pub spec data Sent { outcome: Frozen<Outcome>, group: Group }

pub spec fn sent_by(outcome: Frozen<Outcome>) -> [Sent] {
  outcome.answer.groups.map(group => Sent { outcome, group })
}

spec fn unmoved(proposal: Proposal) -> Suggestion {
  Suggestion { source: "", start: proposal.start, end: proposal.end, text: proposal.text }
}

spec fn collides_with_itself(group: Group) -> Bool {
  not are_apart(group.edits.map(each => unmoved(each)))
}

spec fn has_changed(range: Span, document: Document, ticket: Ticket) -> Bool {
  every shift: Int { not document.keeps(ticket, range, shift) }
}

// The first thing that rules a group out, whatever else is in the reply.
spec fn Sent.flaw(self, document: Document, ticket: Ticket) -> Verdict? {
  opaque

  if (any each in @group.edits { not is_allowed(each, @outcome.selection, @outcome) })
      or any range in @group.watch { range.end > document.asked(ticket).size } {
    return :outside
  }

  if collides_with_itself(@group) { return :invalid }
  if (any each in @group.edits { has_changed(each.span(), document, ticket) })
      or any range in @group.watch { has_changed(range, document, ticket) } {
    return :stale
  }

  none
}

// Whether `placed` is one of this group's edits, on the very characters that its plugin saw.
pub spec fn Sent.has(self, placed: Suggestion, document: Document, ticket: Ticket) -> Bool {
  any proposal in @group.edits {
    lands(placed, proposal, @outcome.selection, @outcome, document, ticket)
  }
}

// Whether every one of this group's edits is among `edits`, marked with its `position`.
pub spec fn Sent.is_all_in(
  self,
  edits: [Suggestion],
  position: Int,
  document: Document,
  ticket: Ticket,
) -> Bool {
  every proposal in @group.edits {
    any placed in edits {
      placed.is_in_group(position)
        and lands(placed, proposal, @outcome.selection, @outcome, document, ticket)
    }
  }
}

// Whether this group lands as `edits`, which are in order and have nothing else.
spec fn Sent.lands_whole(
  self,
  edits: [Suggestion],
  position: Int,
  document: Document,
  ticket: Ticket,
) -> Bool {
  fit_together(edits)
    and edits.size == @group.edits.size
    and @is_all_in(edits, position, document, ticket)
    and every placed in edits {
      placed.is_in_group(position) and @has(placed, document, ticket)
    }
}

// Whether this has a group's source and label, and its flaw if it has one. Which of the others are
// set aside depends on the rest of the reply.
pub spec fn GroupReport.describes(
  self,
  sent: Sent,
  position: Int,
  document: Document,
  ticket: Ticket,
) -> Bool {
  opaque

  @source == sent.outcome.name
    and @label == sent.group.label
    and (if sent.flaw(document, ticket) is some(flaw) {
      @status == flaw
    } else {
      @status is :set_aside | :included
    })
    and if @status is :set_aside {
      @edits is some(own) and sent.lands_whole(own, position, document, ticket)
    } else {
      @edits is none and @collides_with is none
    }
}

// Whether each group has its report, and `edits` has all of those that are included and nothing of
// any other.
pub spec fn are_decided(
  sent: [Sent],
  reports: [GroupReport],
  edits: [Suggestion],
  document: Document,
  ticket: Ticket,
) -> Bool {
  reports.size == sent.size
    and (every at, report in reports { report.describes(sent[at], at, document, ticket) })
    and (every at, report in reports {
      if report.status is :included { sent[at].is_all_in(edits, at, document, ticket) }
    })
    and every placed in edits {
      if placed.group is some(at) {
        at < reports.size
          and reports[at].status is :included
          and sent[at].has(placed, document, ticket)
      }
    }
}

// Whether `collides_with` made the first of `edits` that collides with this group, leaving out this
// group and later ones.
pub spec fn GroupReport.is_blocked_in(self, edits: [Suggestion], position: Int) -> Bool {
  opaque

  @edits is some(own)
    and @collides_with is some(source)
    and is_blocker(source, own, edits.filter(each => not each.is_in_group_from(position)))
}

pub proof fn GroupReport.stays_blocked(
  self,
  position: Int,
  before: [Suggestion],
  after: [Suggestion],
) {
  require @is_blocked_in(before, position)
  require every each: Suggestion {
    each.is_in_group_from(position) or before.has(each) == after.has(each)
  }

  claim @is_blocked_in(after, position)
}

// ## Deciding

// Decides one plugin's groups, as listed. It reports on each, and adds the edits of those that are
// included.
pub fn decide_all(
  outcome: Frozen<Outcome>,
  document: Document,
  ticket: Ticket,
  edit merged: Merged,
  edit reports: List<GroupReport>,
) {
  proved require every each in merged.edits { not each.is_in_group_from(reports.size) }
  spec first = old reports.size
  claim reports.size == first + outcome.answer.groups.size and reports[..first] == old reports
  claim merged.set_aside == old merged.set_aside
  claim every each in old merged.edits { merged.edits.has(each) }
  claim every each: Suggestion {
    if not each.is_in_group_from(first) {
      merged.edits.count_of(each) == (old merged.edits).count_of(each)
    }
  }

  claim are_decided_from(first, outcome, reports, merged.edits, document, ticket)
  claim every at in first..reports.size {
    if reports[at].status is :set_aside { reports[at].is_blocked_in(merged.edits, at) }
  }

  var batch = Batch()
  for done, group in outcome.answer.groups {
    invariant reports.size == first + done and reports[..first] == old reports

    // The batch has only this turn's edits.
    invariant every each in batch.edits { each.is_in_group_from(first) }

    // They fit among the others.
    invariant are_clear_of(batch.edits, merged.edits)
    invariant are_decided_from(first, outcome, reports, batch.edits, document, ticket)
    invariant every at in first..reports.size {
      if reports[at].status is :set_aside {
        reports[at].is_blocked_in(merged.edits + batch.edits, at)
      }
    }

    spec before = merged.edits + batch.edits
    report = decide(group, reports.size, outcome, document, ticket, merged, edit batch)
    prove every at in first..reports.size {
      if reports[at].status is :set_aside {
        reports[at].is_blocked_in(merged.edits + batch.edits, at)
      }
    } by {
      reports[at].stays_blocked(at, before, merged.edits + batch.edits)
    }

    reports.push(report)
  }

  spec chosen = merged.edits + batch.edits
  merged.add_batch(batch)
  prove every at in first..reports.size {
    if reports[at].status is :set_aside { reports[at].is_blocked_in(merged.edits, at) }
  } by {
    reports[at].stays_blocked(at, chosen, merged.edits)
  }
}

// The same as `are_decided`, for one plugin's groups, of which the first is at `first`.
pub spec fn are_decided_from(
  first: Int,
  outcome: Frozen<Outcome>,
  reports: [GroupReport],
  edits: [Suggestion],
  document: Document,
  ticket: Ticket,
) -> Bool {
  sent = sent_by(outcome)
  0 <= first <= reports.size <= first + sent.size
    and (every at in first..reports.size {
      reports[at].describes(sent[at - first], at, document, ticket)
    })
    and (every at in first..reports.size {
      if reports[at].status is :included { sent[at - first].is_all_in(edits, at, document, ticket) }
    })
    and every placed in edits {
      if placed.group is some(at) and at >= first {
        at < reports.size
          and reports[at].status is :included
          and sent[at - first].has(placed, document, ticket)
      }
    }
}

pub proof fn decided_in_turn(
  earlier: [Sent],
  outcome: Frozen<Outcome>,
  reports: [GroupReport],
  before: [Suggestion],
  after: [Suggestion],
  document: Document,
  ticket: Ticket,
) {
  require reports.size == earlier.size + outcome.answer.groups.size
  require are_decided(earlier, reports[..earlier.size], before, document, ticket)
  require are_decided_from(earlier.size, outcome, reports, after, document, ticket)
  require every each in before { after.has(each) }
  require every each in after { before.has(each) or each.is_in_group_from(earlier.size) }
  claim are_decided(earlier + sent_by(outcome), reports, after, document, ticket)
  claim every at in earlier.size..reports.size { reports[at].source == outcome.name }
  claim every each in after { before.has(each) or each.source == outcome.name }
}

// Adds a group's edits to `batch` if it's included.
fn decide(
  group: Group,
  position: Size,
  outcome: Frozen<Outcome>,
  document: Document,
  ticket: Ticket,
  merged: Merged,
  edit batch: Batch,
) -> GroupReport {
  proved require are_clear_of(batch.edits, merged.edits)
  proved require every each in merged.edits + batch.edits { not each.is_in_group_from(position) }
  spec sent = Sent { outcome, group }
  claim are_clear_of(batch.edits, merged.edits)
  claim result.describes(sent, position, document, ticket)
  claim every each in old batch.edits { batch.edits.has(each) }
  claim every each in batch.edits {
    (old batch.edits).has(each)
      or (result.status is :included
        and each.is_in_group(position)
        and sent.has(each, document, ticket))
  }

  claim if result.status is :included { sent.is_all_in(batch.edits, position, document, ticket) }
  claim if result.status is :set_aside {
    result.is_blocked_in(merged.edits + batch.edits, position)
  }

  report = GroupReport { source: outcome.name, label: group.label, status: :included }
  edits = move_whole(group, position, outcome, document, ticket) catch status {
    return GroupReport { ..report, status }
  }

  if merged.blocker_of(edits, batch) is some(source) {
    return GroupReport { ..report, status: :set_aside, edits, collides_with: source }
  }

  batch.add(edits)
  report
}

// Moves a group's edits to where their text is now, and puts them in the document's order.
// `position` is the group's own in the reply.
fn move_whole(
  group: Group,
  position: Size,
  outcome: Frozen<Outcome>,
  document: Document,
  ticket: Ticket,
) -> List<Suggestion> fails Verdict {
  spec sent = Sent { outcome, group }
  claim if sent.flaw(document, ticket) is some(flaw) {
    fails Verdict(status) and status == flaw and status is :outside | :invalid | :stale
  } else {
    succeeds and sent.lands_whole(result, position, document, ticket)
  }

  if group.edits.any(each => not each.is_within(outcome.selection))
      or group.edits.any(each => not outcome.coverage.holds(each.span()))
      or group.watch.any(range => range.end > document.size_when_asked(ticket)) {
    fail Verdict.outside
  }

  var edits = in_order(group, position, outcome.name) else fail Verdict.invalid
  if group.watch.any(range => document.follow(ticket, range) is none) { fail Verdict.stale }
  if not follow_all(edit edits, document, ticket) { fail Verdict.stale }
  edits
}

spec fn is_made_of(made: Suggestion, proposal: Proposal) -> Bool {
  made.start == proposal.start and made.end == proposal.end and made.text == proposal.text
}

// Returns a group's edits, still in the text that was sent, or none if two of them collide.
fn in_order(group: Group, position: Size, source: Str) -> List<Suggestion>? {
  claim (result is none) == collides_with_itself(group)
  claim if result is some(edits) {
    fit_together(edits)
      and edits.size == group.edits.size
      and (every made in edits {
        made.source == source
          and made.is_in_group(position)
          and any proposal in group.edits { is_made_of(made, proposal) }
      })
      and every proposal in group.edits {
        any made in edits { is_made_of(made, proposal) }
      }
  }

  var edits = group.edits.map(each => Suggestion {
    source,
    start: each.start,
    end: each.end,
    text: each.text,
    group: position,
  })

  prove are_apart(edits) == not collides_with_itself(group)
  edits.sort_by_int(each => each.start + each.end)
  for at in 1..edits.size {
    invariant fit_together(edits[..at])

    if not edits[at - 1].span().precedes(edits[at].span()) { return none }
  }

  edits
}

spec fn has_moved(was: Suggestion, now: Suggestion, document: Document, ticket: Ticket) -> Bool {
  now.source == was.source
    and now.text == was.text
    and now.group == was.group
    and now.end - now.start == was.end - was.start
    and document.keeps(ticket, was.span(), now.start - was.start)
}

// Moves edits to where their text is now. It gives up at the first whose text has changed.
fn follow_all(edit edits: [Suggestion], document: Document, ticket: Ticket) -> Bool {
  proved require fit_together(edits)
  claim result == every was in old edits { not has_changed(was.span(), document, ticket) }
  claim if result {
    fit_together(edits)
      and every at, now in edits { has_moved((old edits)[at], now, document, ticket) }
  }

  for at in 0..edits.size {
    invariant every i in 0..at { has_moved((old edits)[i], edits[i], document, ticket) }

    now = document.follow(ticket, edits[at].span()) else return false
    edits[at] = Suggestion { ..edits[at], start: now.start, end: now.end }
  }

  prove every i in 0..edits.size {
    every j in i + 1..edits.size { edits[i].span().precedes(edits[j].span()) }
  } by {
    document.keeps_order(ticket, (old edits)[i].span(), (old edits)[j].span())
  }

  true
}
