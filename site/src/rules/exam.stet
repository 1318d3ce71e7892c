// A finished test, and how it's marked. The code says "exam", since the language has taken "test".
import json { Json }
import time
import ./assessment { Assessment, assess }
import ./evidence { Judgement }
import ./grading { Defect, Fruit, Grade }
import ./paper { paper, paper_size }
import ./settings { PassMark, Settings }

// Her bin for each orange in turn, or none where she was too slow.
pub type Answers = List<Grade?> where it.size == paper_size

// All of a result follows from this, so no later drilling or setting can change it.
pub data Exam { settings: Settings, seed: u32, answers: Answers, finished_on: time.Date }

pub Exam is Json

// `place` counts from 1.
pub data Answer { key place: Int, fruit: Fruit, chosen: Grade? }

pub fn Exam.script(self) -> List<Answer> {
  spec oranges = paper(@settings.limits, @seed)
  claim result.size == 78
  claim every at, it in result {
    (it.place, it.fruit, it.chosen) == (at + 1, oranges[at], @answers[at])
  }

  fruits = paper(@settings.limits, @seed)
  List.filled_by(paper_size, at => Answer {
    place: at + 1,
    fruit: fruits[at],
    chosen: @answers[at],
  })
}

// An orange that went by isn't right.
fn Exam.is_right(self, answer: Answer) -> Bool {
  answer.chosen == @settings.limits.grade(answer.fruit)
}

pub fn Exam.not_right(self) -> List<Answer> { @script().filter(it => not @is_right(it)) }

pub fn Exam.too_slow(self) -> Size { @answers.count(it => it is none) }

// It's for one defect's own oranges, or with none for all of them.
pub data Score { defect: Defect?, right: Size, out_of: Size }

pub fn Score.reaches(self, mark: PassMark) -> Bool { 100 * @right >= mark * @out_of }

// The score for all the oranges, and then for each defect's own.
pub fn Exam.scores(self) -> List<Score> {
  claim result == [
    Score { defect: none, right: @right_in_all(), out_of: 78 },
    Score { defect: :scar, right: @right_on(:scar), out_of: 24 },
    Score { defect: :green, right: @right_on(:green), out_of: 24 },
    Score { defect: :shape, right: @right_on(:shape), out_of: 24 },
  ]

  in_all = Score { defect: none, right: @script().count(it => @is_right(it)), out_of: paper_size }
  [in_all, @score_on(:scar), @score_on(:green), @score_on(:shape)]
}

fn Exam.score_on(self, defect: Defect) -> Score {
  claim result == Score { defect, right: @right_on(defect), out_of: 24 }

  own = @script().filter(it => @settings.limits.sole_defect(it.fruit) == defect)
  prove @script().map(it => it.fruit) == paper(@settings.limits, @seed)
  prove own.size == 24
  Score { defect, right: own.count(it => @is_right(it)), out_of: own.size }
}

pub fn Exam.reaches(self, mark: PassMark) -> Bool {
  claim result == @has_share_right(mark)

  @scores().all(score => score.reaches(mark))
}

pub fn Exam.is_passed(self) -> Bool {
  claim result == @has_share_right(@settings.pass_mark)

  // However low the mark is, nobody passes who let more than half go by.
  claim if result { @too_slow() <= 39 }

  @reaches(@settings.pass_mark)
}

// Whether she has this percentage right, both of all 78 and of each defect's own 24.
pub spec fn Exam.has_share_right(self, mark: Int) -> Bool {
  100 * @right_in_all() >= mark * 78
    and every defect: Defect { 100 * @right_on(defect) >= mark * 24 }
}

spec fn Exam.right_in_all(self) -> Size {
  @script().count(it => it.chosen == some(@settings.limits.grade(it.fruit)))
}

spec fn Exam.right_on(self, defect: Defect) -> Size {
  @script().count(
    it => @settings.limits.sole_defect(it.fruit) == defect
      and it.chosen == some(@settings.limits.grade(it.fruit))
  )
}

// An orange that went by isn't a choice, so no finding uses it.
fn Exam.choices(self) -> List<Judgement> {
  claim result.size == 78 - @too_slow()
  claim every choice in result {
    choice.limits == @settings.limits and any it in @script() {
      it.fruit == choice.fruit and it.chosen == some(choice.chosen)
    }
  }

  @script().filter_map(it => Judgement {
    fruit: it.fruit,
    chosen: try it.chosen,
    limits: @settings.limits,
  })
}

pub fn Exam.assessments(self) -> List<Assessment> {
  choices = @choices()
  Defect.all.map(defect => assess(choices, @settings.limits, defect))
}
