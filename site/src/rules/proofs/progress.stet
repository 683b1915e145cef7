part of progress

proof fn credit_is_walked(book: Book, member: MemberId, id: OutingId, ridge: Ridge) {
  require book.outings.has(id) and identical(ridge.waypoints, book.ridge.waypoints)
  claim every meter: Int {
    if book.outings[id].credit(member, ridge) is some(credit) and credit.covers(meter) {
      book.has_walked(member, meter)
    }
  }

  prove book.outings[id].credit(member, ridge) == book.outings[id].credit(member, book.ridge)
}
