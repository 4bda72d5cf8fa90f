// Why only the points inside a span matter to it.
part of span

proof fn outside_points_dont_matter(span: Span, points: [Real]) {
  claim every x: Value, y: Value {
    every point in points {
      if span.contains(x) and span.contains(y) and not span.contains(point.value()) {
        x.compare(point.value()) == y.compare(point.value()) and not point.value().is_same(x)
      }
    }
  }
}

proof fn cut_covers_span(span: Span, points: [Real], line: NumberLine) {
  require if span.low is some(low) { is_among(low.value(), line.points) }
  require if span.high is some(high) { is_among(high.value(), line.points) }
  require every point in points {
    if span.contains(point.value()) { is_among(point.value(), line.points) }
  }

  require every point in line.points {
    span.contains(point.value()) or span.low == point or span.high == point
  }

  spec first = if span.low is none { 0 } else { 1 }
  spec last = 2 * line.points.size - if span.high is none { 0 } else { 2 }
  claim span.is_cut_at(points, line)
  claim if span.is_in_order() {
    first <= last and every x: Value { span.contains(x) == (first <= line.cell_at(x) <= last) }
  }

  if span.is_in_order() {
    prove if span.low is some(low) { line.points[0].value().is_same(low.value()) }
    prove if span.high is some(high) {
      line.points[line.points.size - 1].value().is_same(high.value())
    }
  }
}
