// Every duty that the page knows. A duty has one case here, however many ways there are to say it.
import json { Json }

pub table Area | label: Str {
  front        | "Front of shop"
  stock        | "Stock and shipping"
  making       | "Food and making"
  upkeep       | "Cleaning and upkeep"
  office       | "Money and office"
  publicity    | "Getting the word out"
}

pub table Qualification | label: Str                | with_article: Str {
  food                  | "Food handler's card"     | "a food handler's card"
  alcohol               | "Alcohol permit"          | "an alcohol permit"
  driving               | "Driver's license"        | "a driver's license"
  forklift              | "Forklift certificate"    | "a forklift certificate"
  bookkeeping           | "Bookkeeping certificate" | "a bookkeeping certificate"
  electrical            | "Electrician's license"   | "an electrician's license"
  first_aid             | "First aid certificate"   | "a first aid certificate"
}

// `label` is worded for a job ad. `usual_hours` is a first guess at the hours that it takes each
// week, and `needs` is the qualification that it calls for in any shop.
pub table Duty | label: Str                        | area: Area | usual_hours: Int | needs: Qualification? {
  register     | "Run the register"                | :front     | 10               | none
  advise       | "Help customers choose"           | :front     | 6                | none
  phone        | "Answer the phone"                | :front     | 2                | none
  returns      | "Handle returns and complaints"   | :front     | 1                | none
  gift_wrap    | "Wrap gifts"                      | :front     | 1                | none
  open_close   | "Open and close the shop"         | :front     | 3                | none
  bookings     | "Take bookings"                   | :front     | 2                | none
  tables       | "Wait on tables"                  | :front     | 10               | none
  alcohol      | "Sell and serve alcohol"          | :front     | 6                | :alcohol
  supervise    | "Supervise and train staff"       | :front     | 4                | none
  shelves      | "Stock the shelves"               | :stock     | 4                | none
  unpack       | "Receive and unpack stock"        | :stock     | 2                | none
  pricing      | "Price and label goods"           | :stock     | 2                | none
  count_stock  | "Count the stock"                 | :stock     | 2                | none
  reorder      | "Order from suppliers"            | :stock     | 2                | none
  packing      | "Pack online orders"              | :stock     | 5                | none
  post_office  | "Take parcels to the post office" | :stock     | 2                | none
  deliver      | "Deliver to customers"            | :stock     | 6                | :driving
  forklift     | "Move pallets by forklift"        | :stock     | 2                | :forklift
  errands      | "Run errands"                     | :stock     | 2                | none
  coffee       | "Make coffee and drinks"          | :making    | 10               | :food
  food_prep    | "Prepare food"                    | :making    | 8                | :food
  baking       | "Bake bread and cakes"            | :making    | 10               | :food
  dishes       | "Wash the dishes"                 | :making    | 4                | none
  flowers      | "Arrange flowers"                 | :making    | 8                | none
  plants       | "Care for plants"                 | :making    | 2                | none
  sewing       | "Alter and mend clothes"          | :making    | 6                | none
  repairs      | "Repair customers' goods"         | :making    | 8                | none
  assembly     | "Make and assemble products"      | :making    | 8                | none
  floors       | "Sweep and mop the floors"        | :upkeep    | 2                | none
  tidy         | "Dust and tidy the shop"          | :upkeep    | 2                | none
  restroom     | "Clean the restroom"              | :upkeep    | 1                | none
  trash        | "Take out the trash"              | :upkeep    | 1                | none
  windows      | "Wash the windows"                | :upkeep    | 1                | none
  outside      | "Keep the storefront clear"       | :upkeep    | 1                | none
  odd_jobs     | "Fix things around the shop"      | :upkeep    | 2                | none
  wiring       | "Do electrical work"              | :upkeep    | 1                | :electrical
  computers    | "Keep the computers working"      | :upkeep    | 1                | none
  cash_up      | "Count and bank the cash"         | :office    | 2                | none
  books        | "Keep the books"                  | :office    | 3                | :bookkeeping
  payroll      | "Run payroll"                     | :office    | 1                | :bookkeeping
  tax          | "File sales tax returns"          | :office    | 1                | :bookkeeping
  invoices     | "Send and chase invoices"         | :office    | 2                | none
  bills        | "Pay the bills"                   | :office    | 1                | none
  filing       | "File the paperwork"              | :office    | 2                | none
  email        | "Answer customer email"           | :office    | 3                | none
  schedule     | "Plan the staff schedule"         | :office    | 1                | none
  records      | "Keep records up to date"         | :office    | 2                | none
  social       | "Post on social media"            | :publicity | 3                | none
  photos       | "Photograph products"             | :publicity | 2                | none
  listings     | "Update the online shop"          | :publicity | 3                | none
  newsletter   | "Write the newsletter"            | :publicity | 2                | none
  displays     | "Dress the shop displays"         | :publicity | 2                | none
  signs        | "Design signs and flyers"         | :publicity | 2                | none
  ads          | "Run paid ads"                    | :publicity | 2                | none
  events       | "Host events and workshops"       | :publicity | 3                | none
  wholesale    | "Win wholesale accounts"          | :publicity | 4                | none
  markets      | "Staff the market stall"          | :publicity | 6                | none
}

// The page and the draft tell duties apart by their labels.
pub proof fn labels_differ(one: Duty, other: Duty) {
  claim if one.label == other.label { one == other } by { cases one }
}

pub Qualification is Json
pub Duty is Json
