// The occupations. They're made up, and so is their pay. Each one's usual work adds up to 100%.
//
// Some help with a duty that they aren't qualified to be left with, as an office assistant does
// with the books. That's part of their usual work, but they don't cover it.
import ../rules/occupations { Occupation, Pay, Share }
import ./duties { Duty }

pub const catalog: List<Occupation> = [
  Occupation {
    title: "Shop Assistant",
    summary: "Minds the counter and keeps the shop stocked and presentable.",
    pay: Pay { low: 15, typical: 16.5, high: 19 },
    qualifications: [],
    usual_work: shares([
      (:register, 30), (:advise, 20), (:shelves, 12), (:unpack, 5), (:pricing, 5), (:packing, 5),
      (:phone, 4), (:returns, 4), (:gift_wrap, 4), (:tidy, 4), (:floors, 3), (:displays, 2),
      (:trash, 2),
    ]),
  },
  Occupation {
    title: "Cashier",
    summary: "Takes payments and keeps the line moving.",
    pay: Pay { low: 14, typical: 15, high: 17 },
    qualifications: [],
    usual_work: shares([
      (:register, 65), (:returns, 8), (:phone, 6), (:gift_wrap, 6), (:cash_up, 6), (:tidy, 5),
      (:alcohol, 4),
    ]),
  },
  Occupation {
    title: "Keyholder",
    summary: "A senior assistant who can be left in charge for the day.",
    pay: Pay { low: 17, typical: 19.5, high: 22 },
    qualifications: [:first_aid],
    usual_work: shares([
      (:register, 22), (:advise, 15), (:open_close, 12), (:cash_up, 8), (:shelves, 8),
      (:returns, 6), (:count_stock, 5), (:unpack, 5), (:phone, 4), (:displays, 4), (:supervise, 4),
      (:packing, 3), (:tidy, 2), (:floors, 2),
    ]),
  },
  Occupation {
    title: "Shop Administrator",
    summary: "Splits the week between the counter and the back office.",
    pay: Pay { low: 21, typical: 24, high: 28 },
    qualifications: [:bookkeeping],
    usual_work: shares([
      (:register, 20), (:books, 16), (:advise, 10), (:invoices, 8), (:shelves, 7), (:packing, 7),
      (:phone, 6), (:bills, 5), (:email, 5), (:cash_up, 4), (:payroll, 4), (:filing, 3),
      (:reorder, 3), (:gift_wrap, 2),
    ]),
  },
  Occupation {
    title: "Shop Manager",
    summary: "Runs the shop, its staff and its suppliers while you're away.",
    pay: Pay { low: 25, typical: 29, high: 35 },
    qualifications: [:first_aid, :food, :alcohol],
    usual_work: shares([
      (:supervise, 18), (:register, 12), (:advise, 10), (:reorder, 10), (:schedule, 8),
      (:open_close, 8), (:cash_up, 7), (:returns, 5), (:count_stock, 5), (:wholesale, 4),
      (:displays, 3), (:shelves, 3), (:alcohol, 3), (:bills, 2), (:phone, 2),
    ]),
  },
  Occupation {
    title: "Wine Shop Associate",
    summary: "Knows the bottles, and is allowed to sell and pour them.",
    pay: Pay { low: 17, typical: 19, high: 23 },
    qualifications: [:alcohol],
    usual_work: shares([
      (:alcohol, 28), (:advise, 22), (:register, 20), (:shelves, 10), (:events, 7), (:unpack, 5),
      (:gift_wrap, 3), (:count_stock, 3), (:tidy, 2),
    ]),
  },
  Occupation {
    title: "Market Seller",
    summary: "Takes your goods on the road, and sells them from a stall.",
    pay: Pay { low: 16, typical: 18, high: 22 },
    qualifications: [:driving, :food],
    usual_work: shares([
      (:markets, 45), (:register, 15), (:advise, 12), (:deliver, 8), (:displays, 6), (:cash_up, 5),
      (:pricing, 5), (:errands, 4),
    ]),
  },
  Occupation {
    title: "Stock Clerk",
    summary: "Knows what came in, where it went and what's running low.",
    pay: Pay { low: 15, typical: 17, high: 20 },
    qualifications: [],
    usual_work: shares([
      (:shelves, 28), (:unpack, 24), (:count_stock, 16), (:pricing, 12), (:reorder, 7),
      (:records, 5), (:trash, 4), (:forklift, 4),
    ]),
  },
  Occupation {
    title: "Warehouse Hand",
    summary: "Moves the heavy things in and out of the stockroom.",
    pay: Pay { low: 18, typical: 20.5, high: 24 },
    qualifications: [:forklift],
    usual_work: shares([
      (:forklift, 28), (:unpack, 24), (:packing, 18), (:count_stock, 12), (:shelves, 8),
      (:floors, 5), (:trash, 5),
    ]),
  },
  Occupation {
    title: "Order Packer",
    summary: "Picks, wraps and sends out whatever sells online.",
    pay: Pay { low: 15, typical: 16, high: 18 },
    qualifications: [],
    usual_work: shares([
      (:packing, 55), (:post_office, 12), (:gift_wrap, 8), (:unpack, 8), (:count_stock, 6),
      (:pricing, 4), (:assembly, 4), (:trash, 3),
    ]),
  },
  Occupation {
    title: "Delivery Driver",
    summary: "Gets orders to the door, and runs errands on the way back.",
    pay: Pay { low: 17, typical: 19, high: 22 },
    qualifications: [:driving],
    usual_work: shares([
      (:deliver, 62), (:post_office, 12), (:errands, 12), (:packing, 8), (:unpack, 6),
    ]),
  },
  Occupation {
    title: "Barista",
    summary: "Makes the drinks and looks after the regulars.",
    pay: Pay { low: 15, typical: 17, high: 20 },
    qualifications: [:food],
    usual_work: shares([
      (:coffee, 45), (:register, 20), (:dishes, 8), (:food_prep, 7), (:tables, 6),
      (:open_close, 5), (:floors, 4), (:tidy, 3), (:trash, 2),
    ]),
  },
  Occupation {
    title: "Counter Server",
    summary: "Takes orders, carries plates and clears up afterward.",
    pay: Pay { low: 14, typical: 15.5, high: 18 },
    qualifications: [:food],
    usual_work: shares([
      (:tables, 32), (:register, 20), (:coffee, 12), (:food_prep, 12), (:dishes, 10), (:floors, 5),
      (:bookings, 3), (:phone, 3), (:trash, 3),
    ]),
  },
  Occupation {
    title: "Kitchen Helper",
    summary: "Keeps the sink empty and the kitchen clean.",
    pay: Pay { low: 14, typical: 15, high: 17 },
    qualifications: [],
    usual_work: shares([
      (:dishes, 48), (:floors, 16), (:trash, 10), (:food_prep, 10), (:unpack, 8), (:restroom, 8),
    ]),
  },
  Occupation {
    title: "Café Baker",
    summary: "Bakes early, then helps with the food and the morning rush.",
    pay: Pay { low: 20, typical: 23, high: 27 },
    qualifications: [:food],
    usual_work: shares([
      (:baking, 32), (:food_prep, 18), (:coffee, 16), (:register, 12), (:dishes, 8), (:reorder, 5),
      (:open_close, 5), (:floors, 4),
    ]),
  },
  Occupation {
    title: "Floral Assistant",
    summary: "Keeps the stems fresh and ties the everyday bouquets.",
    pay: Pay { low: 15, typical: 17, high: 20 },
    qualifications: [],
    usual_work: shares([
      (:flowers, 32), (:plants, 16), (:register, 14), (:advise, 12), (:phone, 6), (:gift_wrap, 6),
      (:unpack, 5), (:floors, 5), (:deliver, 4),
    ]),
  },
  Occupation {
    title: "Florist",
    summary: "Designs the arrangements, buys the flowers and delivers them.",
    pay: Pay { low: 20, typical: 23.5, high: 28 },
    qualifications: [:driving],
    usual_work: shares([
      (:flowers, 40), (:deliver, 12), (:advise, 10), (:plants, 9), (:register, 8), (:reorder, 6),
      (:displays, 5), (:phone, 4), (:events, 4), (:floors, 2),
    ]),
  },
  Occupation {
    title: "Workshop Assistant",
    summary: "Makes, mends and finishes things at the bench.",
    pay: Pay { low: 17, typical: 19.5, high: 24 },
    qualifications: [],
    usual_work: shares([
      (:assembly, 38), (:repairs, 20), (:sewing, 14), (:packing, 10), (:pricing, 5),
      (:count_stock, 5), (:floors, 4), (:tidy, 4),
    ]),
  },
  Occupation {
    title: "Repair Technician",
    summary: "Works out what's broken, and puts it right.",
    pay: Pay { low: 22, typical: 26, high: 32 },
    qualifications: [],
    usual_work: shares([
      (:repairs, 58), (:advise, 10), (:assembly, 8), (:computers, 8), (:reorder, 6),
      (:bookings, 5), (:register, 5),
    ]),
  },
  Occupation {
    title: "Cleaner",
    summary: "Comes in around opening hours and leaves the place spotless.",
    pay: Pay { low: 14, typical: 15.5, high: 18 },
    qualifications: [],
    usual_work: shares([
      (:floors, 34), (:tidy, 22), (:restroom, 16), (:windows, 12), (:trash, 10), (:outside, 6),
    ]),
  },
  Occupation {
    title: "Caretaker",
    summary: "Does the odd jobs that keep a building going.",
    pay: Pay { low: 18, typical: 21, high: 25 },
    qualifications: [:driving],
    usual_work: shares([
      (:odd_jobs, 42), (:outside, 16), (:windows, 10), (:trash, 8), (:errands, 8), (:plants, 6),
      (:floors, 6), (:wiring, 4),
    ]),
  },
  Occupation {
    title: "Maintenance Electrician",
    summary: "Looks after the lights, the wiring and whatever plugs in.",
    pay: Pay { low: 31, typical: 37, high: 45 },
    qualifications: [:electrical, :first_aid],
    usual_work: shares([(:wiring, 62), (:odd_jobs, 22), (:computers, 10), (:repairs, 6)]),
  },
  Occupation {
    title: "Office Assistant",
    summary: "Answers, files and follows up, so that nothing gets lost.",
    pay: Pay { low: 16, typical: 18.5, high: 21 },
    qualifications: [],
    usual_work: shares([
      (:email, 20), (:phone, 18), (:filing, 16), (:records, 14), (:bookings, 10), (:invoices, 7),
      (:schedule, 5), (:post_office, 4), (:errands, 3), (:books, 3),
    ]),
  },
  Occupation {
    title: "Bookkeeper",
    summary: "Keeps the accounts straight and the filings on time.",
    pay: Pay { low: 24, typical: 28, high: 34 },
    qualifications: [:bookkeeping],
    usual_work: shares([
      (:books, 42), (:invoices, 14), (:payroll, 14), (:bills, 10), (:tax, 10), (:filing, 5),
      (:cash_up, 3), (:records, 2),
    ]),
  },
  Occupation {
    title: "Online Shop Assistant",
    summary: "Runs the web shop, from the listing to the parcel.",
    pay: Pay { low: 17, typical: 19.5, high: 23 },
    qualifications: [],
    usual_work: shares([
      (:packing, 26), (:listings, 22), (:email, 16), (:photos, 10), (:post_office, 7),
      (:returns, 6), (:social, 6), (:count_stock, 4), (:records, 3),
    ]),
  },
  Occupation {
    title: "Marketing Coordinator",
    summary: "Plans what you say, where you say it and who hears it.",
    pay: Pay { low: 23, typical: 27, high: 33 },
    qualifications: [],
    usual_work: shares([
      (:social, 22), (:ads, 16), (:newsletter, 14), (:listings, 10), (:photos, 9), (:signs, 8),
      (:events, 7), (:wholesale, 6), (:email, 5), (:packing, 3),
    ]),
  },
  Occupation {
    title: "Social Media Assistant",
    summary: "Takes the pictures, writes the posts and answers the comments.",
    pay: Pay { low: 17, typical: 20, high: 24 },
    qualifications: [],
    usual_work: shares([
      (:social, 50), (:photos, 22), (:newsletter, 10), (:signs, 10), (:email, 8),
    ]),
  },
  Occupation {
    title: "Display Stylist",
    summary: "Makes the window and the shelves worth stopping for.",
    pay: Pay { low: 19, typical: 22, high: 27 },
    qualifications: [],
    usual_work: shares([
      (:displays, 50), (:signs, 18), (:photos, 10), (:pricing, 8), (:shelves, 8), (:tidy, 6),
    ]),
  },
]

fn shares(percentages: [(Duty, u8)]) -> List<Share> {
  percentages.map(((duty, percent)) => Share { duty, percent })
}
