// The ways in which scenes of several topics begin.
import server/scenarios { set_disk_fault }
import ../../main { with_broker }
import ./client { publish_many, register, sign_in, watch }
import ./people { chaja, person }
import ./replies { ok }

pub fn with_inquiry(scene: fn()) { with_inquiry_as("case-1", scene) }

// Ann has asked about Chaja under this id, and Ida is ready to publish.
pub fn with_inquiry_as(id: Str, scene: fn()) {
  with_broker(() => {
    for user in ["ann", "ida"] { sign_in(user) }
    expect register("ann", id, chaja) == ok
    scene()
  })
}

// Ann is watching, and Ida is ready to publish.
pub fn with_watcher(scene: fn()) {
  with_broker(() => {
    sign_in("ida")
    expect watch("ann").is_empty()
    scene()
  })
}

// There are enough entries for a search to take three changes, and the disk makes each take 20 ms.
pub fn with_long_search(scene: fn()) {
  with_broker(() => {
    publish_many(1, 2_100, person(surname: "Fuchs"))
    for connection in ["ann 0", "ann 1"] { sign_in(connection) }
    set_disk_fault(:slow(20ms))
    scene()
  })
}
