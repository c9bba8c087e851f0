leave 2027-03-01 arrive 2027-03-01 enter Ireland

pet Rex born 2023-04-02
  done microchip 2026-11-16
