// Splits a book into installments, and a log into steady periods.

import cuts { Limits }

data Chapter { title: Text, pages: Int }

const book: List<Chapter> = [
  Chapter { title: "Harbor", pages: 12 },
  Chapter { title: "Storm", pages: 30 },
  Chapter { title: "Wreck", pages: 8 },
  Chapter { title: "Island", pages: 22 },
  Chapter { title: "Footprints", pages: 15 },
  Chapter { title: "Signal", pages: 19 },
  Chapter { title: "Sail", pages: 25 },
  Chapter { title: "Home", pages: 6 },
]

const response_times: List<Int> = [20, 22, 19, 21, 48, 52, 50, 49, 51, 30, 29, 31]

fn page_count(chapters: [Chapter]) -> Int { chapters.sum(chapter => chapter.pages) }

// Makes the longest installment as short as it can be. The book's second part has to begin one, and
// readers mustn't be left waiting between the storm and the wreck.
fn print_installments() {
  limits = Limits { max_pieces: 4, required: [3], forbidden: [2] }
  division = cuts.divide(book, page_count, limits, :worst, :growing)
  for chapters in division.pieces {
    titles = chapters.map(chapter => chapter.title).join(", ")
    Console.print("{page_count(chapters)} pages: {titles}")
  }

  for count, pages in division.best_costs {
    Console.print("With {count} installments, the longest has {pages} pages")
  }
}

// A period costs its readings' squared distances from their mean, which running totals give at
// once. There's also a charge for each period, so that a new one starts only for a real change, and
// the costs decide how many there are.
fn print_periods() {
  charge = 50
  var sums: List<Int> = [0], squares: List<Int> = [0]
  for i, time in response_times {
    sums.push(sums[i] + time)
    squares.push(squares[i] + time * time)
  }

  limits = Limits { min_length: 2 }
  division = cuts.best_division_by_position(response_times, limits: limits, cost: (start, end) => {
    sum = sums[end] - sums[start]
    squares[end] - squares[start] - sum * sum / (end - start) + charge
  })

  for period in division.pieces {
    Console.print("About {period.sum() / period.size} ms: {period}")
  }
}

fn main() {
  print_installments()
  Console.print("")
  print_periods()
}
