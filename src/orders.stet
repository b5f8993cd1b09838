// An order is the lines of a pledge that its run's start committed. They're for different parts.
import sql { Row }
import ./decision { Quantity }
import ./filling { Pieces }
import ./money { Price }

pub data CommittedLine is Row {
  pledge_id: Int,
  part_id: Int,
  quantity: Quantity,
  set_number: Int?,
  unit_price: Price,
  filled: Pieces,
  shipped: Pieces,
} where shipped <= filled <= quantity

// The pieces that it ordered and hasn't been sent.
pub fn CommittedLine.lacking(self) -> Int { @quantity - @shipped }

// A condition on the table `line`. The start gives a line its unit price, and a cancel takes it
// away.
pub const is_committed: Sql = "line.unit_price is not null"
