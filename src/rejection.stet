// Why a request was rejected. The client gets "ERR" and the case's name.
pub type Rejection =
  | denied        // The first line wasn't a LOGIN with a good token.
  | busy          // The server can't take the client now.
  | unknown       // There's no such command for the client's role.
  | args          // It has the wrong number of arguments.
  | bad           // An argument is malformed or out of range.
  | framing       // A playback ends partway through a frame.
  | inconsistent  // The entry's times and wraps don't give each of its packets its own number.
  | missing       // There's no such observation or open contact.
  | exists        // A different entry or contact already has that name.
  | overlap       // The instrument has another observation at that time.
  | unsafe        // The observation isn't safe to erase.
  | erased        // The observation has been erased, so it can't be played again.
  | version       // The packet has no version with that digest.
  | undisputed    // The packet isn't disputed, so another version can't be counted.
  | full          // The catalog is full, or there'd be too many open contacts or ranges.
  | down          // The disk failed or is damaged, or memory or the disk is full.
