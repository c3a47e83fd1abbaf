// Simulates an aerial performer who is linked over pulleys to a climbing partner.
