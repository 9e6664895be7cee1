import ./release { Release }
import ./testing/samples { blocks_of, filed, terms_with }

fn holder(id: Str) -> Holder { Holder { application: id, company: id.first_bytes(1) } }

fn fates(notice: Notice) -> List<(Int, Fate)> {
  notice.missed.map(miss => (miss.block.column, miss.fate))
}

test "a refused applicant learns what became of every block" {
  applications: List<release.Application> = [
    filed("A1", 0, ".#"),
    filed("A2", 1, "..#"),
    filed("B1", 1, "######"),
    filed("C1", 2, "...#"),
  ]
  terms = terms_with(excluded: ".....#")
  told = by_company(allocation.allocate(Release { terms, applications, ballots: [["A2", "B1"]] }))

  expect told["A"].map(notice => notice.application) == ["A1", "A2"]
  expect told["A"].all(notice => notice.missed.is_empty())
  expect told["B"][0].granted.is_empty()
  expect fates(told["B"][0]) == [
    (0, :freed_and_vacant),
    (1, :lost_to_earlier_filing(holder("A1"))),
    (2, :lost_in_ballot(holder("A2"))),
    (3, :freed_and_taken(holder("C1"))),
    (4, :freed_and_vacant),
    (5, :excluded),
  ]
}

test "a company has only its own notices, and companies are listed as they first filed" {
  applications: List<release.Application> = [
    filed("A1", 3, "#"),
    filed("B1", 2, "#"),
    filed("A2", 1, "#"),
    filed("B2", 0, "#"),
  ]
  told = by_company(allocation.allocate(Release { terms: terms_with(), applications }))

  expect told.keys() == ["B", "A"]
  expect told["A"].map(notice => notice.application) == ["A2", "A1"]
  expect told["B"].map(notice => notice.application) == ["B2", "B1"]
}

test "a company is told when its own earlier application took a block" {
  applications: List<release.Application> = [filed("A1", 0, "#"), filed("A2", 1, "##")]
  told = by_company(allocation.allocate(Release { terms: terms_with(), applications }))

  expect told.keys() == ["A"]
  expect told["A"][1].granted == blocks_of(".#")
  expect fates(told["A"][1]) == [(0, :lost_to_earlier_filing(holder("A1")))]
}
