// Shows that the search for straight seams misses nothing by trying only the stops.
part of straight

spec fn marks_stops(marks: [Bool], figures: [Figure], seam: Int) -> Bool {
  0 <= seam < most_seams
    and marks.size == strip_width + 1
    and (every offset in 0..=strip_width { marks[offset] == is_stop(figures, seam, offset) })
}

// Whether `other` is straight, and is the same as `seams` before this seam.
spec fn branches_from(other: Seams, seams: Seams, seam: Int) -> Bool {
  other.is_straight()
    and other.count() == seams.count()
    and (every s in 0..seams.count() { s >= seam or other.list[s][0] == seams.list[s][0] })
}

spec fn is_ruled_out_below(
  figures: [Figure],
  family_size: Int,
  seams: Seams,
  seam: Int,
  offset: Int,
) -> Bool {
  require 0 <= seam < seams.count()

  every other: Seams {
    if branches_from(other, seams, seam) and other.list[seam][0] < offset {
      not has_everyone_once(figures, family_size, other)
    }
  }
}

// If a seam finished the picture here, it would have done so one column to the left.
proof fn only_stops_need_trying(
  figures: [Figure],
  family_size: Int,
  seams: Seams,
  seam: Int,
  offset: Offset,
) {
  require are_family(figures, family_size) and 0 <= seam < seams.count()
  require not is_stop(figures, seam, offset)
  require is_ruled_out_below(figures, family_size, seams, seam, offset)
  claim is_ruled_out_below(figures, family_size, seams, seam, offset + 1)

  prove every other: Seams {
    if branches_from(other, seams, seam) and other.list[seam][0] == offset {
      not has_everyone_once(figures, family_size, other)
    }
  } by {
    slid = moved(other, seam, offset - 1)
    moving_back_slides_left(other, seams, seam)
    prove not has_everyone_once(figures, family_size, slid)
    sliding_keeps_it_finished(figures, family_size, other, slid, seam)
  }
}

proof fn moving_back_slides_left(other: Seams, seams: Seams, seam: Int) {
  require branches_from(other, seams, seam)
    and 0 <= seam < seams.count()
    and other.list[seam][0] > 0

  spec slid = moved(other, seam, other.list[seam][0] - 1)
  claim branches_from(slid, seams, seam) and is_slid_left(slid, other, seam)
}

// Whether both are straight, and differ only in that this seam of `slid` is one column to the left.
spec fn is_slid_left(slid: Seams, seams: Seams, seam: Int) -> Bool {
  0 <= seam < seams.count()
    and slid.count() == seams.count()
    and seams.is_straight()
    and slid.is_straight()
    and (every s in 0..seams.count() {
      slid.list[s][0] == seams.list[s][0] - if s == seam { 1 } else { 0 }
    })
}

proof fn sliding_keeps_it_finished(
  figures: [Figure],
  family_size: Int,
  seams: Seams,
  slid: Seams,
  seam: Int,
) {
  require are_family(figures, family_size) and is_slid_left(slid, seams, seam)
  require not is_stop(figures, seam, seams.list[seam][0])
  claim if has_everyone_once(figures, family_size, seams) {
    has_everyone_once(figures, family_size, slid)
  }

  // Away from a stop, a seam either goes through someone or has nobody just to its left.
  column = seams.knot_column(seam, 0)
  if figures.find_where(it => covers(it, seam, column - 1) and covers(it, seam, column))
      is some(i) {
    a_seam_through_someone_cuts_them(figures[i], seams, seam)
    a_cut_figure_spoils_it(figures, family_size, seams, i)
  } else {
    prove every it in figures {
      is_all_visible(it, slid) == is_all_visible(it, seams)
        and is_any_visible(it, slid) == is_any_visible(it, seams)
    } by {
      sliding_past_nobody_changes_nothing(it, seams, slid, seam)
    }
  }
}

proof fn a_seam_through_someone_cuts_them(figure: Figure, seams: Seams, seam: Int) {
  require seams.is_straight()
    and 0 <= seam < seams.count()
    and 0 < seams.list[seam][0] < strip_width
  require covers(figure, seam, seams.knot_column(seam, 0) - 1)
  require covers(figure, seam, seams.knot_column(seam, 0))
  claim is_any_visible(figure, seams) and not is_all_visible(figure, seams)

  column = seams.knot_column(seam, 0)
  prove every row: Row {
    shows(seams, figure.frame, column - 1, row) == (figure.frame == seam)
  }

  prove every row: Row {
    shows(seams, figure.frame, column, row) == (figure.frame == seam + 1)
  }
}

proof fn sliding_past_nobody_changes_nothing(figure: Figure, seams: Seams, slid: Seams, seam: Int) {
  require is_slid_left(slid, seams, seam) and seams.list[seam][0] < strip_width
  require not covers(figure, seam, slid.knot_column(seam, 0))
  claim is_all_visible(figure, slid) == is_all_visible(figure, seams)
  claim is_any_visible(figure, slid) == is_any_visible(figure, seams)

  prove every span in figure.silhouette {
    every column in span.from..span.to {
      shows(slid, figure.frame, column, span.row) == shows(seams, figure.frame, column, span.row)
    }
  } by {
    sliding_changes_one_column(seams, slid, seam, figure.frame, column, span.row)
  }
}

proof fn sliding_changes_one_column(
  seams: Seams,
  slid: Seams,
  seam: Int,
  frame: Int,
  column: Int,
  row: Row,
) {
  require is_slid_left(slid, seams, seam) and seams.list[seam][0] < strip_width
  require column != slid.knot_column(seam, 0) or not (seam <= frame <= seam + 1)
  claim shows(slid, frame, column, row) == shows(seams, frame, column, row)

  // In every row, only the one seam has moved.
  prove every s in 0..seams.count() {
    slid.column_at(s, row) == seams.column_at(s, row) - if s == seam { 1 } else { 0 }
  }

  if 0 <= frame <= seams.count() { prove seams.band(frame, row).0 <= seams.band(frame, row).1 }
}

proof fn a_cut_figure_spoils_it(figures: [Figure], family_size: Int, seams: Seams, i: Int) {
  require 0 <= i < figures.size and 0 <= figures[i].who < family_size
  require is_any_visible(figures[i], seams) and not is_all_visible(figures[i], seams)
  claim not has_everyone_once(figures, family_size, seams)
}
