// Why severing a case moves no other: it has left co-defendants, and so is the first to give way.
part of session

proof fn parted_case_is_severed(stage: Stage, cases: [Case], at: Size) {
  require at < cases.size
  require if stage is :current(was) {
    is_severed(was.cases, cases, at)
      and not is_alone(was.cases, at)
      and was.cases.all(case => case.hearing != cases[at].hearing)
  }

  claim if stage is :current(was) { adjusting.is_severed_since(was, cases, cases[at]) }
}
