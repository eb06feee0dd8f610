// What's in each of the cabinet's drawers. A duet's place here is its address, and its draft and award
// are saved under that, so none may be moved or changed.

// A plain answer and a star answer, in the code of notation.stet.
pub type Answers = (Text, Text)

pub const apprentice: List<Answers> = [("0b1b2c3c3j5i-c___c____", "0b2c4b6c-cctc_____")]

pub const journeyman: List<Answers> = [("0k2a3j4h5b5g6d7e-ct__c______", "0k3j4h5g-ctc_ctc____")]

pub const master: List<Answers> = [("0d1e2c2h3g4i5a5j6b6k-cr____c______", "0d1e2c5a6b-ctcrctc______")]
