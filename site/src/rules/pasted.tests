import ./pasted_lines { read_list }

test "a duty is added for one line only, and not if it's on the list" {
  var list = ChoreList()
  list.add(Chore.usual(:phone))
  expect outcomes(read_list("mop 3h\nphone 9h\nfeed the cat\nvacuum 1h\ntill"), list) == [
    :added(Chore { duty: :floors, hours: 3 }),
    :already_listed,
    :skipped,
    :counted_above,
    :added(Chore { duty: :register, hours: 10 }),
  ]
}

type Wording = mop | hoover | sweep | till | checkout | phone | cat

test "whatever is pasted, each new duty is added once" (words: List<Wording>, listed: Wording) {
  var list = ChoreList()
  if read_list(listed.name)[0].chore() is some(chore) { list.add(chore) }
  lines = read_list(words.map(word => "{word.name} 1h a day").join("\n"))
  results = outcomes(lines, list)
  for duty in Duty.all {
    is_new = lines.any(line => line.duty == duty) and not list.has(duty)
    added = results.count(result => result is :added(chore) and chore.duty == duty)
    expect added == if is_new { 1 } else { 0 }
  }
}

test "a chore counts once, whether it's spelled as one word or as two" {
  lines = read_list("stocktake 2h\nstock take 2h\nemails 3h\ne-mails 3h\ncheckout 5h\ncheck-out 5h")
  expect with_pasted(lines, ChoreList()).chores == [
    Chore { duty: :count_stock, hours: 2 },
    Chore { duty: :email, hours: 3 },
    Chore { duty: :register, hours: 5 },
  ]
}
