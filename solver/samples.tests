// Small generated conditions on three variables, for the solver's tests.
import ./condition { Condition }
import ./linear { Linear }

pub type Small = Int where -3 <= it <= 3
pub data SampleSum { factors: [Small; 3], constant: Small }
pub type Sample = compare(SampleSum) | both(Sample, Sample) | either(Sample, Sample)

pub fn SampleSum.build(self) -> Linear {
  var sum = linear.constant(@constant)
  for number, factor in @factors { sum = sum.plus(linear.variable(number), times: factor) }
  sum
}

pub fn Sample.build(self) -> Condition {
  match self {
    :compare(sum) => :not_negative(sum.build())
    :both(a, b) => :all_of([a.build(), b.build()])
    :either(a, b) => :any_of([a.build(), b.build()])
  }
}

pub fn SampleSum.at(self, point: [Int]) -> Int {
  @constant + @factors[0] * point[0] + @factors[1] * point[1] + @factors[2] * point[2]
}

pub fn Sample.is_true_at(self, point: [Int]) -> Bool {
  match self {
    :compare(sum) => sum.at(point) >= 0
    :both(a, b) => a.is_true_at(point) and b.is_true_at(point)
    :either(a, b) => a.is_true_at(point) or b.is_true_at(point)
  }
}
