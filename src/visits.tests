import test_tabs { css }
import server/scenarios { wait }
import ./helpers { checking_out_first, drop_in, go_home, member, signed_in }
import ./main { play }
import ./presence

test "a manager sees how each visit ended, and a member sees only their own"
    with scenarios, test_tabs {
  play(() => {
    (manager, ann, bo, cy) = (signed_in("manager"), member("ann"), member("bo"), member("cy"))
    for person in [cy, copy bo, copy ann] {
      person.send(Server.presence.check_in())
      wait(10m)
    }

    go_home(bo)
    manager.send(checking_out_first(manager))
    wait(1h)
    go_home(ann)
    anns: List<Text> = ["ann", "Mar 1, 2027, 9:20 AM", "10:30 AM", "Last one out"]
    cys: List<Text> = ["cy", "Mar 1, 2027, 9:00 AM", "Not known", "Checked out by a manager"]
    bos: List<Text> = ["bo", "Mar 1, 2027, 9:10 AM", "9:30 AM", "Checked out"]
    expect manager.open_tab("/visits").texts(css("tbody :is(th, td)")) == anns + cys + bos
    expect bo.open_tab("/visits").texts(css("tbody :is(th, td)")) == bos
  })
}

test "a book with over 1,000 visits says that it only shows the latest" with scenarios, test_tabs {
  set_time_limit(10m)
  play(() => {
    (manager, ann, bo) = (signed_in("manager"), member("ann"), member("bo"))
    for _ in 0..1_000 { drop_in(ann) }
    expect not ann.send(Server.visits.latest()).has_older
    drop_in(ann)
    drop_in(bo)
    for reader in [ann, manager] {
      expect reader.open_tab("/visits").screen().contains("These are the latest 1,000.")
    }

    bos = bo.open_tab("/visits")
    expect bos.count(css("tbody tr")) == 1 and not bos.screen().contains("These are the latest")
  })
}
