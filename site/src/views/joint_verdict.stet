// One verdict from the archive's latest boards, or why there's none.
import ../findings
import ../rules/history { Record, together }
import ../rules/reading { pooled }
import ./report_parts { Findings, Headline, NoVerdict }

pub view JointVerdict(records: [Record]) {
  match together(records) {
    :joint(boards) => {
      reading = pooled(boards.map(record => record.reading))
      <Headline
        eyebrow="The joint verdict, from {findings.boards_named(boards)}"
        reading={reading}
      />
      <Findings reading={reading}/>
    }
    :just_changed(was, now) => <NoJointVerdict why={findings.just_changed(was, now)}/>
    :one_judged => <NoJointVerdict why="A joint verdict needs another board that I can judge."/>
    :none_judged => <NoJointVerdict why="A joint verdict needs two boards that I can judge, and I have none."/>
  }
}

view NoJointVerdict(why: Str) {
  <NoVerdict headline="There’s no joint verdict." why={why}/>
}
