#!/bin/sh
# Checks that the compiler refuses a user's program that would count some weight twice, or make it
# up. tests/misuse.tests has the misuses that are stopped at run time.
set -eu
mkdir -p tmp
program=tmp/misuse.stet
trap 'rm -f $program' EXIT

check() {
  cat > $program <<END
import weighted { Cluster, Node }

fn main() {
  var node = Node<Int>.new(0), cluster = Cluster<Int>.new(1), ref = node.create(7)
  var message = node.pack(node.create(8), 1)
  $1
  _ = message.encode()
  node.release(node.split(edit ref))
  node.release(ref)
  cluster.release(cluster.create(0, 7))
}
END
  report=$(stet check $program 2>&1)
}

# Takes a line of the program, and the code of the error that it has to get.
refused() {
  if check "$1" || ! echo "$report" | grep -q "error: $2"; then
    printf 'expected the error "%s" for: %s\n%s\n' "$2" "$1" "$report"
    exit 1
  fi
}

check 'node.flush()' || { echo "$report"; exit 1; }

refused 'node.release(ref)' use-after-move
refused '_ = node.pack(ref, 1)' use-after-move
refused 'var kept = node.split(edit ref); _ = node.merge(edit kept, ref)' use-after-move
refused 'var kept = node.create(9); _ = node.merge(edit kept, kept)' use-after-move
refused 'node.merge(edit ref, node.create(9))' unused-value
refused 'node.release(copy ref)' unmet-trait
refused 'var twin = copy node; twin.flush()' unmet-trait
refused 'var twin = copy cluster; twin.tick()' unmet-trait
refused 'ref.holder = 1' private-field
refused 'ref.object = node.create(8).object' private-field
refused 'ref.share.weight = 9' private-field
refused 'message.from = 2' private-field
refused 'message.to = 2' private-field
refused 'message.run = 2' private-field
refused 'ref.object.run = 2' private-field
refused 'message.sequence = 2' private-field
refused 'message.is_kept = true' private-field
refused 'node.outbox.advance_to(9)' private-field
refused 'node.id = 1' private-field
refused 'node.post.flush()' private-field
