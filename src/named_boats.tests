// A notice and the boats that it's about. fixtures.tests has the lettered line.
import calls { Seen }
import server/scenarios { TestClient, wait }
import ../share/clock { march }
import ../share/line { BoatNumber }
import ../share/notice { canceled, delayed }
import ./boats { BoatDetails, NumberedBoat }
import ./delay_changes { set_up, times }
import ./fixtures { posted }
import ./main { play }
import ./notices
import ./piers

// ## Removing boats

fn ticked(dispatcher: TestClient, numbers: [BoatNumber]) -> Seen<List<NumberedBoat>> {
  boats = dispatcher.send(Server.piers.whole_line()).boats.filter(it => numbers.has(it.number))
  Seen.of(boats.map(it => NumberedBoat {
    number: it.number,
    details: BoatDetails { direction: it.direction, departs: it.departs, days: it.days },
  }))
}

fn remove(dispatcher: TestClient, numbers: [BoatNumber]) {
  dispatcher.send(Server.boats.remove(ticked(dispatcher, numbers)))
}

fn boats_left(reader: TestClient) -> List<BoatNumber> {
  reader.send(Server.piers.whole_line()).boats.map(it => it.number)
}

const names_boat_3 = "Notice 1 names Boat 3. Withdraw it first."

test "a boat isn't removed while a notice names it, and nor are those ticked with it"
    with scenarios {
  (effect, trip) = each((canceled(3), "08:10 08:30"), (delayed(3, 5), "07:55 08:15"))
  play(() => {
    (dispatcher, ann) = set_up()
    posted(dispatcher, effect)
    expect remove(dispatcher, [3]) fails e and e.message == names_boat_3
    expect remove(dispatcher, [2, 3]) fails e and e.message == names_boat_3
    expect boats_left(ann) == [1, 2, 3, 4] and times(ann) == trip

    remove(dispatcher, [2])
    dispatcher.send(Server.notices.withdraw(1))
    remove(dispatcher, [3])
    expect boats_left(ann) == [1, 4]
  })
}

test "a notice keeps its boat until the day after its last is over" with scenarios {
  play(() => {
    (dispatcher, _) = set_up()
    posted(dispatcher, each(canceled(3), delayed(3, 5)))
    wait(7h + 58m + 48h)  // It's 23:58 on March 3.
    expect remove(dispatcher, [3]) fails e and e.message == names_boat_3
    wait(2m)
    remove(dispatcher, [3])
  })
}
