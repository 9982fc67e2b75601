// The rules that each device follows. Every method is one atomic write to the device's disk, and a
// message that it returns is sent only after that write.
import ./drafts { Draft }
import ./records { DeviceId, Record, RecordId }
import ./shelf { Shelf }

pub type Message = record(Record) | record_stored(RecordId)

pub type Node {
  pub readonly id: DeviceId,
  pub readonly store: Shelf,
  // For each registered device, the records that it hasn't acknowledged. The node's own is empty.
  pub readonly queues: List<Shelf>,
  next_serial: Size = 0,
}

pub fn Node.new(id: DeviceId, device_count: Size) -> Node {
  require id < device_count

  Node { id, store: Shelf(), queues: List.filled(device_count, Shelf()) }
}

// Stores a new record, and queues it for every other device.
pub fn Node.write(edit self, draft: Draft) -> RecordId {
  record = drafts.compose(@store, RecordId { author: @id, serial: @next_serial }, draft)
  @next_serial += 1
  @store.add(record, Set())
  for peer in 0..@queues.size {
    if peer != @id { @queues[peer].add(record, Set()) }
  }

  record.id
}

// Returns all that the peer hasn't acknowledged. Sending it again does no harm.
pub fn Node.messages_for(self, peer: DeviceId) -> List<Message> {
  @queues[peer].records.map((_, record) => Message.record(record))
}

// Handles a message, however late or often it comes, and returns the acknowledgment if one is due.
pub fn Node.receive(edit self, sender: DeviceId, message: Message) -> Message? {
  match message {
    :record(record) => {
      @store.add(record, Set())
      :record_stored(record.id)
    }
    :record_stored(id) => {
      @queues[sender].remove(id)
      none
    }
  }
}
