// Searching.
import server/scenarios { check_concurrent, run_command, write_file }
import ./machine {
  Situation, ann, failure, index_text, john, mary, next_kane, output, sean, with_sample,
  with_situation,
}

test "a search finds every variant, as it was spelled" with scenarios {
  with_sample(() => {
    expect output("find i") == "{mary}{sean}{john}{ann}"
    expect output("find i 'o murchu'") == "{mary}{sean}{john}"
    expect output("find i OBrien") == ann
    expect output("find i Murphy --parish 'st marys'") == "{sean}{john}"
    expect output("find i Murphy --forename sean") == sean
    expect output("find i --parish doon") == mary
    expect output("find i Murph") == ""
    expect output("find i Murphy --parish St") == ""
  })
}

test "a search needs letters to look for" with scenarios {
  with_sample(() => {
    expect run_command("find i '?'") == failure(2, "the surname has no letters")
    expect run_command("find i --parish '?'") == failure(2, "the parish has no letters")
  })
}

test "a search stops at entries that are out of order" with scenarios {
  with_sample(() => {
    write_file("i/index.txt", index_text().replace("1860-11", "1800-11"))
    expect run_command("find i Murphy")
      == failure(3, "the index is damaged: line 41 is out of order")
  })
}

test "a search that's under way isn't disturbed by an addition" with scenarios {
  with_situation(each(Situation.all), () => check_concurrent("find i", next_kane, reads: [
    "find i",
  ]))
}
