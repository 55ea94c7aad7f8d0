// The day's cases, as the clerk has entered them.
import json { Json }
import ./morning { Minute }

// A case with no `language` needs no interpreter, and only one that's in custody has a `deadline`.
// Co-defendants share a `hearing`, and any other case has one to itself.
pub data Case { number: Text, language: Text? = none, deadline: Minute? = none, hearing: Int }

// The methods name a case by its position in `cases`, which `find` gives.
pub type Docket { pub readonly cases: List<Case>, pub readonly next_hearing: Int }
  // No case is entered twice.
  // allow(slow-guard): a draft is read once, and its calendar's check takes as long.
  claim every i in 0..@cases.size {
    every j in 0..i { @cases[i].number != @cases[j].number }
  }
  claim every case in @cases { case.hearing < @next_hearing }

pub Docket is Json

pub fn Docket.new() -> Docket {
  claim result.cases.is_empty()

  Docket { cases: [], next_hearing: 0 }
}

// Whether `after` is `before` with one more case at its end, which isn't in custody and is nobody's
// co-defendant.
pub spec fn is_added(before: [Case], after: [Case], number: Str, language: Text?) -> Bool {
  after.size == before.size + 1
    and after[..before.size] == before
    and after[before.size].number == number
    and after[before.size].language == language
    and after[before.size].deadline is none
    and before.all(case => case.hearing != after[before.size].hearing)
}

// Whether the two lists have the same cases, apart from who is heard with whom.
pub spec fn has_same_facts(before: [Case], after: [Case]) -> Bool {
  after.size == before.size
    and every at, case in after { case == Case { ..before[at], hearing: case.hearing } }
}

pub spec fn are_together(cases: [Case], first: Int, second: Int) -> Bool {
  0 <= first < cases.size
    and 0 <= second < cases.size
    and cases[first].hearing == cases[second].hearing
}

// Whether the hearings of the `named` cases have become one, and nothing else has changed.
pub spec fn is_joined(before: [Case], after: [Case], named: [Size]) -> Bool {
  has_same_facts(before, after) and every i in 0..before.size {
    every j in 0..before.size {
      are_together(after, i, j)
        == (are_together(before, i, j)
          or (named.any(at => are_together(before, i, at))
            and named.any(at => are_together(before, j, at))))
    }
  }
}

// Whether one case now has a hearing to itself, and nothing else has changed.
pub spec fn is_severed(before: [Case], after: [Case], at: Size) -> Bool {
  has_same_facts(before, after) and every other, case in after {
    if other != at { case == before[other] and not are_together(after, other, at) }
  }
}

// Whether a case has no co-defendants.
pub fn is_alone(cases: [Case], at: Size) -> Bool {
  require at < cases.size
  claim result == every other in 0..cases.size { other == at or not are_together(cases, other, at) }

  heard_with(cases, at).all(member => member == at)
}

pub fn Docket.find(self, number: Str) -> Size? {
  claim if result is some(at) { at < @cases.size and @cases[at].number == number }
  claim (result is none) == @cases.all(case => case.number != number)

  @cases.find_where(case => case.number == number)
}

pub fn Docket.add(edit self, number: Str, take language: Text?) {
  require @find(number) is none
  claim is_added(old @cases, @cases, number, old language)

  @cases.push(Case { number, language, hearing: @next_hearing })
  @next_hearing += 1
}

pub fn Docket.remove(edit self, at: Size) {
  require at < @cases.size
  claim @cases == (old @cases).without(at)

  _ = @cases.remove(at)
}

pub fn Docket.set_language(edit self, at: Size, take language: Text?) {
  require at < @cases.size
  claim @cases == (old @cases).with_item_at(at, Case { ..(old @cases)[at], language: old language })

  @cases[at].language = language
}

pub fn Docket.set_deadline(edit self, at: Size, deadline: Minute?) {
  require at < @cases.size
  claim @cases == (old @cases).with_item_at(at, Case { ..(old @cases)[at], deadline })

  @cases[at].deadline = deadline
}

// Makes two cases co-defendants, along with any co-defendants that either already has.
pub fn Docket.join(edit self, first: Size, second: Size) {
  require first < @cases.size and second < @cases.size
  claim is_joined(old @cases, @cases, [first, second])

  kept = @cases[first].hearing
  merged = @cases[second].hearing
  for edit case in @cases {
    if case.hearing == merged { case.hearing = kept }
  }
}

// Makes all of these cases co-defendants.
pub fn Docket.join_all(edit self, named: [Size]) {
  require named.all(at => at < @cases.size)
  claim is_joined(old @cases, @cases, named)

  for done, at in named {
    invariant is_joined(old @cases, @cases, named[..done])

    @join(named[0], at)
  }
}

// Gives a case a hearing of its own. Its former co-defendants stay together. It has to have some,
// since a new hearing is listed last in its slot.
pub fn Docket.sever(edit self, at: Size) {
  require at < @cases.size and not is_alone(@cases, at)
  claim is_severed(old @cases, @cases, at)
  claim every case in old @cases { case.hearing != @cases[at].hearing }

  @cases[at].hearing = @next_hearing
  @next_hearing += 1
}

// Whether `groups` has each hearing once, as the positions of all of its cases.
pub spec fn are_hearings(cases: [Case], groups: [List<Size>]) -> Bool {
  groups.all(group => is_hearing(cases, group))
    and (every i in 0..groups.size {
      every j in 0..i { not are_together(cases, groups[i][0], groups[j][0]) }
    })
    and every at in 0..cases.size { groups.any(group => are_together(cases, group[0], at)) }
}

// Whether `members` are the positions of one case and all of its co-defendants.
pub spec fn is_hearing(cases: [Case], members: [Size]) -> Bool {
  not members.is_empty()
    and every at: Size { members.has(at) == are_together(cases, members[0], at) }
}

// Returns the positions of the cases in each hearing, in the order that they were entered.
pub fn hearings(cases: [Case]) -> List<List<Size>> {
  claim are_hearings(cases, result)

  var members = Map<Int, List<Size>>()
  for at, case in cases {
    invariant every done in 0..at { members.has(cases[done].hearing) }
    invariant every hearing, group in members {
      not group.is_empty()
        and every i: Size { group.has(i) == (i < at and cases[i].hearing == hearing) }
    }

    members.get_or_insert(case.hearing, []).push(at)
  }

  members.values()
}

// Returns the positions of a case and its co-defendants.
pub fn heard_with(cases: [Case], at: Size) -> List<Size> {
  require at < cases.size
  claim every other: Size { result.has(other) == are_together(cases, at, other) }

  var members = List<Size>()
  for other, case in cases {
    if case.hearing == cases[at].hearing { members.push(other) }
  }

  members
}

// Returns each language that the cases need, once, in alphabetical order.
pub fn languages_needed(cases: [Case]) -> List<Text> {
  claim every case in cases {
    if case.language is some(language) { result.has(language) }
  }

  claim every language in result { cases.any(case => case.language == language) }
  claim result.all_distinct(language => language)

  var languages = List<Text>()
  for case in cases {
    if case.language is some(language) { languages.push_unique(language) }
  }

  languages.sorted()
}
