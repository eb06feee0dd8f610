// What's in each of the cabinet's drawers. A duet's place here is its address, and its draft and
// award are saved under that, so none may be moved or changed.

// A plain answer and a star answer, in the code of notation.stet.
pub type Answers = (Text, Text)

pub const apprentice: List<Answers> = [
  ("0b1b2c3c3j5i-c___c____", "0b2c4b6c-cctc_____"),
  ("0h1i2h3i4h5i-ct_c_____", "0h1i3d4c-c_c_c____"),
  ("1g2i3g4g4i5i-ct__c____", "1g2i5e6c-c_cc_____"),
  ("0g1g3b4b4g7b-ctc______", "0g2e3b5j-cc__c____"),
  ("0i1h2d2i3h4i-ct_c_____", "0i1h2d3c-c_c_c____"),
  ("0g1b1g2b2g3b-ct__c____", "0g1b4e5j-ccc______"),
  ("0g1i2g3i4e5c-c__c_____", "0g1i3g4i-c_ctc____"),
  ("0h1h1j2h2j3j-ct__c____", "0h1j4d5b-ccc______"),
  ("0g1g1i2i3e4c-c___c____", "0g1i4g5i-cctc_____"),
  ("0e1c4g5g5i6i-ctc______", "0e1c2g3i-ct__cc___"),
  ("0h1c1h2c3d4i-ct__c____", "0h1c4d5i-cctc_____"),
  ("0k2k3b4a5b7j-c__c_____", "0k3b3k6b-c_ctc____"),
  ("0g1g3j4e4j7b-ctc______", "0g2e3j5b-cct_c____"),
  ("0j1c1j2c5b6i-ct_c_____", "0j1c3b4i-cct__c___"),
  ("1j2c2j3c5b6i-ct___c___", "1j2c6b7i-cct_c____"),
  ("0c1j2i3b3i4b-ct__c____", "0c1j4i5b-ctcc_____"),
  ("0h1e4d5d5g6g-ct_c_____", "0h1e3d4g-ct__cc___"),
  ("0g3e3h4e6d7d-ctc______", "0g2e3h5d-ct_cc____"),
  ("0d1b1d2b5h6j-c_c______", "0d1b2d3b-cct__c___"),
  ("1h2e4d5d5g6g-ct___c___", "1h2e6d7g-ct_cc____"),
  ("0e2g3d3g5h6h-ct__c____", "0e3d4g7h-ctcc_____"),
  ("0e1a1e2a6g7k-c_c______", "0e1a2e3a-cct___c__"),
  ("0d1b3h4j5h6j-cc_______", "0d1b1d2b-ct_c_c___"),
  ("0j1a3b4k6j7a-cc_______", "0j1a1j2a-ct_ct_c__"),
  ("0e1a3g4k5g6k-cc_______", "0e1a1e2a-ct_c_c___"),
  ("0j1e3b4g6j7e-cc_______", "0j1e1j2e-ct_ct_c__"),
  ("0k2a2j4b5k7j-c___c____", "0k2j4k6j-ctct_c___"),
  ("0h2d2i4c4h6i-ct___c___", "0h2i5d7c-ctctc____"),
  ("0k2a2e4g5k7e-cc_______", "0k1k2e3e-ctct_c___"),
  ("0j2b2k4a4j6k-ct___c___", "0j2k5b7a-ctctc____"),
]

pub const journeyman: List<Answers> = [
  ("0k2a3j4h5b5g6d7e-ct__c______", "0k3j4h5g-ctc_ctc____"),
  ("0j1i2j3i4h5g6h7g-ct___c_____", "0j1i4h5g-c_ct_c_c___"),
  ("0g1i2h3g4g4i5h7g-ct_____c___", "0g1i2h4g-c__ct__c__c"),
  ("0f1j2f2k3j4k5g7g-ct____c____", "0f1j2k5g-c_ct__c_c__"),
  ("1d1f2c3g4d4f5c6g-ct_____c___", "1d1f2c3g-c__ct__c__c"),
  ("0h1i2f2h3g3i4f5g-ct_____c___", "0h1i2f3g-c_ct___c_c_"),
  ("0e1f2i3e3j4f5i6j-ct___c_____", "0e1f2i3j-c__ctc__c__"),
  ("0e1d1f2b4e5d5f6b-ct____c____", "0e1d1f2b-c___ctc___c"),
  ("0f1b1g2a5f6e6j7k-c_c________", "0f1b1g2a-c_ct_c_c___"),
  ("0d0i1e2j3c3h4g5b-ct____c____", "0d0i1e2j-ct_c__ct_c_"),
  ("1k2e2j3c4a5b5g6i-ct_____c___", "1k2e2j3c-ct_c___ct_c"),
  ("0j2h3b3g4f5d6e7f-ct___c_____", "0j2h3g4f-ct_c_ct_c__"),
  ("0i1f1k2g4c5a5f6e-c_c________", "0i1f1k2g-c_ctc_c____"),
  ("1i2h3i4f4h5e6f7e-ctr____c___", "1i2h4f7g-c_ctrc_c___"),
  ("0i1f1h2e5c6d6f7g-ct_c_______", "0i1f1h2e-ct_c_ct_c__"),
  ("0f2d2f3b4c4h5j6i-ct___c_____", "0f2d3b4c-ctc__ctc___"),
  ("1g2i3g4i6b6k7a7j-ctr_____c__", "1g2i6k7j-c_ctr_c_c__"),
  ("0j1k3j4k6d6i7c7h-ctr______c_", "0j1k7c7h-c__ctrc__c_"),
  ("0e1f2b2g3f4j5i7c-c______c___", "0e1f2b5i-ctct___ctc_"),
  ("0f1b1g2f2h3e3j4d-ct____c____", "0f1b1g2h-ctc___ctc__"),
  ("0k1d1i2b3a4c4h5j-c_____c____", "0k1d1i2b-ct_ct_ct_c_"),
  ("0g1h2e2j3d3i4b5c-c_____c____", "0g1h2j3i-ctct__ctc__"),
  ("0i1j2d2i3c4b5c5h-c______c___", "0i1j2d2i-ct_ct__ct_c"),
  ("0h1i2b2k3d4c5a5j-c_____c____", "0h1i2b2k-ct_ct_ct_c_"),
  ("1d1i2j3c3h4b5i7c-c______c___", "1d1i2j5i-ctct___ctc_"),
  ("0c0h1i2d2i3c4b6j-c_______c__", "0c0h1i4b-ctct____ctc"),
  ("0i1g3c3h4e4g6d7e-c____c_____", "0i1g3h4g-ct_ctct_c__"),
  ("0g1c1h2e3d3i4b6j-c___c______", "0g1c1h4b-ctctctc____"),
  ("0d0i2c2h4j5k6b7a-ctr______c_", "0d0i4j5k-ctctr__ctc_"),
  ("0h1j2f3g4h5j6f7g-ctc________", "0h1j2f3g-ctctctc____"),
]

pub const master: List<Answers> = [
  ("0d1e2c2h3g4i5a5j6b6k-cr____c______", "0d1e2c5a6b-ctcrctc______"),
  ("0j1i2k3j4i5k6d6i7c7h-ctr______c___", "0j1i2k6d6i-c__ctrc__c___"),
  ("0f0h1d2f2h3d4c5b6c7b-ctr_____c____", "0f0h1d4c5b-c_ctr_c_c____"),
  ("0i1b1g2c3i4b4g5c6h7d-ctr______c___", "0i1b1g2c6h-c__ctrc__c___"),
  ("0b1c1e2b3c3e4f5g6f7e-ctr____c_____", "0b1c1e4f7e-c_ctrc_c_____"),
  ("0k1i1k2g2i3g4f5f6e7e-ctr____c_____", "0k1i2g4f7g-cctr__cc_____"),
  ("1b2c2e3b3g4c4e5g6h7d-ctr_____c____", "1b2c2e3g6h-c_ctr_c_c____"),
  ("0e1d2f3e3g4c4h5f6g7i-cr_______c___", "0e1d2f3e4c-ct_cr_ct_c___"),
  ("0h1e1j2d3b3g4f5g6f7e-cr_______c___", "0h1e1j4f5g-ctcr___ctc___"),
  ("0g1i2j3e3i4c5b5k6c7a-cr______c____", "0g1i2j3i7a-ct_crct_c____"),
  ("0f1d2f3h4i5a5j6c7b7k-cr_______c___", "0f1d4i5a5j-ctcr___ctc___"),
  ("1h2g3f3h4e4g5d5f6g7h-ct___c_______", "1h2g3f6d7e-c_crctc______"),
  ("1a1f2a2f3b4b4d5d5f6f-ctr___c______", "1a1f3b4d7f-cctr_cc______"),
  ("0j1h2b2g3d3f4e5f6e6g-cr_____c_____", "0j1h2g3f6g-ctcr_ctc_____"),
  ("0c0h1g2h3d3i4e4g5d7e-cr_______c___", "0c0h1g2h4g-ct_cr_ct_c___"),
  ("0h1f3b3d4f5c5h6j7d7i-cr______c____", "0h1f3b5h7i-ct_crct_c____"),
  ("0c1g2d2i3e3j4f4h5b6f-cr____c______", "0c1g2d3j7f-ctcrctc______"),
  ("0j2b2k3i4a5c6c6h7d7i-cr______c____", "0j2k3i6c6h-ctcr__ctc____"),
  ("0b1i2a2j3c4k5d5i6c6h-cr____c______", "0b1i2a6c6h-ctcrctc______"),
  ("0b0d1b1d3a4a4c5c5e6e-ctr__c_______", "0b0d3a6g7i-cctrcc_______"),
  ("0f0h1e2d2f3g4c5h6i7d-ctr______c___", "0f0h1e4c5h-ctctr__ctc___"),
  ("0e1d1f2g3f3h4d5j6h7b-ctr_____c____", "0e1d1f4d5j-ctctr_ctc____"),
  ("0d0i1e2c2h3g4f5e6f7e-ctr____c_____", "0d0i1e4f7e-ctctrctc_____"),
  ("1i2h3b3g4c4h5d6e6j7d-ctr______c___", "1i2h3b3g4h-ct_ctrct_c___"),
  ("1d1i2g3c3h4e4j5d6b7h-ctr______c___", "1d1i2g4j5d-ctctr__ctc___"),
  ("0g1d2f3j4i5i6e6j7f7h-ctr_____c____", "0g1d4i6j7f-crctr_crc____"),
  ("0b1d2e3f4e5e5j6f6h7e-ctr____c_____", "0b1d2e3f4e-crctrcrc_____"),
  ("0d0i1b2a4g5c5h6e6j7k-cr______c____", "0d0i1b2a6e-ctrcrctrc____"),
  ("0f0h1d2g3c5d5f6c6h7e-ctr____c_____", "0f0h1d2g6c-crctrcrc_____"),
  ("0e1g3e3j4i5g6c6e7b7g-cr______c____", "0e1g4i7b7g-ctrcrctrc____"),
]
