import ./reading { Ends }

// Why a request was rejected. The client gets "ERR" and the case's name.
pub type Rejection =
  | unknown   // There's no such command.
  | token     // The first request wasn't HELLO with a valid token.
  | busy      // The server can't take this now, but may later.
  | long      // The request has too many bytes.
  | down      // The change couldn't be written to the disk.
  | denied    // Only the supervisor may do that.
  | args      // It has the wrong number of arguments or a bad `with=`, or a book is too long.
  | stone     // A stone's number is malformed or out of range, or is given twice.
  | distance  // The distance is malformed or out of range.
  | bearing   // The bearing is malformed or out of range.
  | name      // A name is too long, or has a character that can't be printed.
  | corners   // The field has too few corners, or too many.
  | turn      // The correction's turn is malformed or out of range.
  | scale     // The correction's scale is malformed or out of range.
  | missing   // There's no such line or field, or none has the stone.
  | open      // The field's boundary hasn't closed.
  | unclear   // Too few fields show an instrument's error, or it's too large to correct.
  | full      // The survey has as many lines, fields or corrections as it can hold.

// A row of a book, counting from 1, that couldn't be read.
pub data BadRow { row: Int, reason: Rejection }

// The request's serial wasn't one more than `last`, which is its sender's last saved one, or 0.
// The client gets "ERR serial" and that number.
pub data WrongSerial { last: Int }

// What's in the way of making two stones one. The client gets "ERR clash" and which it is.
pub type Clash =
  | line(Ends)         // This line of the old number would be lost.
  | field(name: Text)  // This field would have the same corner twice.
