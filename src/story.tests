fn outline(chapters: [Chapter]) -> Text {
  installments(chapters).map(part => "{part.chapter}:{part.first}-{part.last}").join(" ")
}

test "each chapter's pages are numbered from 1" {
  expect outline([]) == ""
  expect outline([Chapter { pages: 2 }, Chapter { pages: 1 }]) == "1:1-1 1:2-2 2:1-1"
}

test "a spread may begin a chapter, end it or follow another" {
  chapters = [
    Chapter { pages: 5, spreads: Set.of([1, 4]) },
    Chapter { pages: 4, spreads: Set.of([3, 1]) },
  ]
  expect outline(chapters) == "1:1-2 1:3-3 1:4-5 2:1-2 2:3-4"
}

test "an opening is one installment, which may take in spreads or the whole chapter" {
  chapters = [
    Chapter { pages: 7, spreads: Set.of([1, 3, 5]), opens_with: 4 },
    Chapter { pages: 3, opens_with: 3 },
    Chapter { pages: 2, opens_with: 1 },
  ]
  expect outline(chapters) == "1:1-4 1:5-6 1:7-7 2:1-3 3:1-1 3:2-2"
}
