// Makes each of a book's lists long in turn. Work that keeps a copy of a list for each of its items
// would go far past the limit on memory.
import tasks
import ./book { Book, Cover, Fee, Handover, Household, PastPayout, PastTransfer, Payment, Redraw }
import ./helpers { book_of, building, cover, date, fee, handover, month, payment, redraw }
import ./periods { Period }
import ./settlement { settle }
import ./slips { slips_for }

const length = 2000

type LongList =
  | collectors
  | buildings
  | households
  | fees
  | floors
  | redraws
  | linked_redraws
  | handovers
  | returns
  | covers
  | covered_buildings
  | payments
  | past_transfers
  | past_payouts

fn add_building(edit book: Book, name: Str) { book.buildings.push(building(name, "chand", 100)) }

fn add_item(edit book: Book, list: LongList, at: Int) {
  name = "item {at}"
  on = date("2026-04-01")
  match list {
    :collectors => book.collectors.push(name)
    :buildings => add_building(edit book, name)
    :households =>
      book.buildings[0].households.push(Household { name, fees: [fee("2026-01", 100)] })
    :fees => {
      from = month("2026-02").plus_months(at) else panic("that's within the calendar")
      book.buildings[0].households[0].fees.push(Fee { from, rupees: 100 })
    }
    :floors => book.rules.floor_percents.push(90)
    :redraws => {
      book.collectors.extend([name, "{name}'s heir"])
      book.buildings.push(building(name, name, 100))
      book.redraws.push(redraw(name, "{name}'s heir", "2026-04-01"))
    }
    :linked_redraws => {
      book.collectors.push(name)
      add_building(edit book, name)
      book.redraws.push(redraw(name, name, "2026-04-01"))
    }
    :handovers => {
      add_building(edit book, name)
      book.redraws[0].handovers.push(handover(name, "bina", "2026-04-01"))
    }
    :returns => {
      add_building(edit book, name)
      book.redraws[0].handovers.push(handover(name, "bina", "2026-04-01"))
      book.redraws.push(redraw(name, "chand", "2026-04-20"))
    }
    :covers => book.covers.push(cover("lotus", "devi", "2026-03-01", "2026-03-10"))
    :covered_buildings => {
      add_building(edit book, name)
      book.covers[0].buildings.push(name)
    }
    :payments =>
      book.payments.push(Payment { ..payment("lotus", 100, "bina", "2026-04-01"), receipt: name })
    :past_transfers =>
      book.past_transfers.push(PastTransfer { from: "asha", to: "bina", on, rupees: 1 })
    :past_payouts => book.past_payouts.push(PastPayout { collector: "asha", on, rupees: 1 })
  }
}

fn book_with(list: LongList) -> Book {
  var book = book_of([building("lotus", "asha", 100)])
  book.rules.floor_percents = [90]
  book.redraws.push(redraw("lotus", "bina", "2026-04-01"))
  book.covers.push(cover("lotus", "devi", "2026-02-01", "2026-02-10"))
  for at in 0..length { add_item(edit book, list, at) }

  book
}

test "a book is settled in little memory, whichever of its lists is long" {
  book = book_with(each(LongList.all))
  statements = tasks.isolated(
    limits: tasks.Limits { memory: 16 << 20 },
    () => settle(book, date("2026-04-30")).households.size,
  )
  expect statements == book.buildings.sum(each => each.households.size)
}

test "its slips need at most twice as much" {
  book = book_with(each(LongList.all))
  period = Period(date("2026-04-30"), since: date("2026-04-25"))
  slips =
    tasks.isolated(limits: tasks.Limits { memory: 32 << 20 }, () => slips_for(book, period).size)
  expect slips == book.collectors.size
}
