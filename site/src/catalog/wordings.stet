// The everyday ways to say each duty, which the search looks through along with its label.
import ./duties { Duty }

pub fn wordings(duty: Duty) -> List<Text> {
  var all: List<Text> = [duty.label]
  for wording in everyday_wordings(duty).split(';') { all.push(wording.trim()) }
  all
}

table everyday_wordings(duty: Duty) -> Str {
  :register    => "work the till; ring up sales; take payments; checkout; mind the counter; cashier; card machine; check people out"
  :advise      => "serve customers; greet people; give advice; sell on the shop floor; answer shoppers' questions; customer service; sales"
  :phone       => "pick up calls; take calls; telephone; take messages; check voicemail; call people back"
  :returns     => "refunds; exchanges; deal with unhappy customers; send things back"
  :gift_wrap   => "wrap presents; gift wrapping; make up gift baskets; tie ribbons; hampers"
  :open_close  => "open up; lock up; close up at night; set the alarm; hold the keys; mind the store while I'm away"
  :bookings    => "book appointments; reservations; keep the diary; manage the calendar"
  :tables      => "waitress or waiter; take food orders; clear tables; bus tables; carry plates"
  :alcohol     => "pour wine; sell beer; tend the bar; check IDs; liquor; wine tastings"
  :supervise   => "manage the team; show new people the ropes; be in charge; hire people"
  :shelves     => "restock; fill shelves; put out stock; top up the fridge; face up products; shelve"
  :unpack      => "unpack boxes; check in deliveries; accept deliveries; put deliveries away; take in supplier deliveries; sign for shipments; unload the truck; goods in; sort the stockroom"
  :pricing     => "price tags; put stickers on; mark down sale items; barcodes; labeling"
  :count_stock => "inventory; stocktake; take stock; stock check; see what's running low"
  :reorder     => "reorder stock; buy supplies; call vendors; purchasing; place orders"
  :packing     => "box up orders; pack parcels; pick and pack; print shipping labels; ship web orders; fulfillment"
  :post_office => "mail packages; post parcels; post run; drop off at the courier"
  :deliver     => "drive the van; deliveries; make deliveries; deliver orders; local drop-offs; delivery rounds; driving"
  :forklift    => "drive the fork lift; shifting pallets; heavy lifting in the warehouse"
  :errands     => "pick things up; fetch supplies; go shopping; pop out for milk"
  :coffee      => "pull espresso; make lattes; barista; brew tea; blend smoothies"
  :food_prep   => "make sandwiches; cook lunch; chop vegetables; salads and soup; kitchen prep"
  :baking      => "make pastries; knead dough; ice cupcakes; cookies and muffins; baking"
  :dishes      => "washing up; load the dishwasher; scrub pots and pans; rinse cups"
  :flowers     => "make bouquets; tie wreaths; floristry; trim stems; wedding flowers"
  :plants      => "water the plants; repot; change the flower buckets; pruning; gardening"
  :sewing      => "hem trousers; alterations; sewing; tailoring; stitch buttons"
  :repairs     => "fix bikes; mend broken items; fix phones and gadgets; servicing; bench repairs"
  :assembly    => "pour candles; put kits together; build furniture; make jewelry; crafting; frame pictures"
  :floors      => "mopping; sweep up; vacuum; hoover; clean the floor; cleaning"
  :tidy        => "dusting; tidy up; wipe counters; straighten shelves; fold clothes; clean the shop"
  :restroom    => "scrub the toilet; bathroom; clean the loo; washroom"
  :trash       => "empty the bins; garbage; rubbish; recycling; flatten cardboard"
  :windows     => "clean the glass; polish mirrors; window cleaning"
  :outside     => "shovel snow; sweep the sidewalk; rake leaves; pavement"
  :odd_jobs    => "odd jobs; handyman; put up shelving; paint walls; change light bulbs; leaky faucet; maintenance"
  :wiring      => "wiring; install lights; fix sockets and outlets; fuse box; electrics; electrical"
  :computers   => "fix the wifi; printer trouble; tech support; updating software; backups"
  :cash_up     => "cash up; count the till; bank run; go to the bank; make deposits; count the takings; balance the drawer; count money"
  :books       => "bookkeeping; do the accounts; accounting; track expenses; reconcile statements; balance the ledger; enter receipts; QuickBooks"
  :payroll     => "pay wages; paychecks; payslips; timesheets; pay the staff"
  :tax         => "do the taxes; VAT; quarterly filings; tax forms"
  :invoices    => "invoicing; billing clients; chase late payments; write quotes; money we're owed"
  :bills       => "pay suppliers; pay the rent; utilities; write checks"
  :filing      => "filing; admin; scan documents; open the mail; sort papers"
  :email       => "reply to emails; clear the inbox; answer messages; inquiries; live chat"
  :schedule    => "rota; roster; plan shifts; arrange time off"
  :records     => "data entry; spreadsheets; update the customer list; typing"
  :social      => "Instagram; Facebook; TikTok; make reels and videos; reply to comments; socials; marketing"
  :photos      => "take pictures; product photos; photography; edit images"
  :listings    => "update the website; list new products; Etsy; eBay; Shopify; write descriptions; web store"
  :newsletter  => "mailing list; email campaigns; write the blog; mailshots"
  :displays    => "window display; merchandising; decorate for the holidays; dress mannequins; make it look nice"
  :signs       => "posters; chalkboard; leaflets; graphic design; make menus"
  :ads         => "advertising; Google ads; promotions; boost posts"
  :events      => "teach classes; run workshops; book club; story time; throw parties; demos"
  :wholesale   => "find stockists; cold calling; sell to businesses; trade customers; pitch new clients"
  :markets     => "markets; farmers' market; sell at the market; craft fairs; pop-ups; trade shows; run the booth"
}
