// A fact about counting, for linking the ends that share a label.
part of diagram

// A label that has two ends has a second one for each, and never a third.
proof fn ends_come_in_twos(labels: [Int], end: Int) {
  require 0 <= end < labels.size, ends_of(labels, labels[end]) == 2

  claim any other in 0..labels.size { other != end and labels[other] == labels[end] }
  claim every second in 0..labels.size {
    every third in 0..second {
      second == end or third == end or labels[second] != labels[end] or labels[third] != labels[end]
    }
  }
}
