// Mends cracked, inside-out triangle models for printing.
