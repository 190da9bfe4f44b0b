// Keeps track of what has been added to a download, so that claims can say what it holds.
import server/http { BodyWriter }

// The bytes only exist in proofs, so this costs nothing. They're the whole download if it makes
// just one of these, and sends by no other way.
pub unique type Sent { pub readonly bytes: ProofOnly<List<u8>> }

pub fn Sent.new() -> Sent { Sent { bytes: proof_only([]) } }

pub fn Sent.add(edit self, edit to: BodyWriter, block: [u8]) {
  claim if succeeds {
    @bytes == old @bytes + block and BodyWriter.add(_, block) returned _
  }

  claim BodyWriter.add.calls.size <= 1
  claim never uses network.io except [BodyWriter.add]

  to.add(block)
  @bytes = proof_only(@bytes + block)
}
