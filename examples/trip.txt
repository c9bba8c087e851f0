leave 2027-09-09 arrive 2027-09-10 transit Finland
leave 2027-09-10 arrive 2027-09-11 enter Japan

closed vet sunday
closed authority saturday sunday 2027-09-06

# Rex was vaccinated before he had his microchip.
pet Rex born 2023-04-02
  done rabies 2026-10-05
  done microchip 2026-11-16

pet Mochi born 2026-10-20

# Bella's blood test stays good as long as her cover does. Her first dose was good for three years.
pet Bella born 2021-11-08
  done microchip 2023-05-02
  done rabies 2023-05-02 until 2026-05-02
  done titre 2026-01-12
  done rabies 2026-04-20
