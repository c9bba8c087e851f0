leave 2027-09-09 arrive 2027-09-10 transit Finland
leave 2027-09-10 arrive 2027-09-11 enter Japan

closed vet sunday
closed authority saturday sunday 2027-09-06

# Rex was vaccinated before he had his microchip.
pet Rex born 2023-04-02
  done rabies 2026-10-05
  done microchip 2026-11-16

pet Mochi born 2026-10-20
