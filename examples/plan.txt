OWNER'S CALENDAR, as of Fri 2027-01-08
Each window is as wide as the rules allow. Moving a step within it may move others too.

Rex so far
  Done: Implant an ISO microchip, Mon 2026-11-16
  Doesn't count: Rabies vaccination, Mon 2026-10-05
      Finland (transit): rabies after microchip [rules.txt:12]

Bella so far
  Done: Implant an ISO microchip, Tue 2023-05-02
  Done: Rabies vaccination, Tue 2023-05-02
  Done: Draw blood for the rabies antibody test, Mon 2026-01-12
  Done: Rabies vaccination, booster, Mon 2026-04-20

Fri 2027-01-08  Owner, at home
  Rex: Send the advance notification
      earliest Fri 2027-01-08, latest Mon 2027-08-02
  Mochi: Send the advance notification
      earliest Fri 2027-01-08, latest Mon 2027-08-02
  Bella: Send the advance notification
      earliest Fri 2027-01-08, latest Mon 2027-08-02

Tue 2027-01-19  Vet, at home
  Rex: Rabies vaccination
      earliest Fri 2027-01-08, latest Sat 2027-02-13
  Mochi: Implant an ISO microchip
      earliest Fri 2027-01-08, latest Sat 2027-02-13
  Mochi: Rabies vaccination
      earliest Tue 2027-01-19, latest Sat 2027-02-13
  Bella: Rabies vaccination, booster
      earliest Fri 2027-01-08, latest Tue 2027-04-20

Thu 2027-02-18  Vet, at home
  Rex: Draw blood for the rabies antibody test
      earliest Mon 2027-02-08, latest Mon 2027-03-15
  Mochi: Draw blood for the rabies antibody test
      earliest Thu 2027-02-18, latest Mon 2027-03-15

Wed 2027-09-08  Vet, at home
  Rex: Tapeworm treatment for Finland
      earliest Mon 2027-09-06, latest Thu 2027-09-09
  Rex: Examination and health certificate
      earliest Tue 2027-08-31, latest Thu 2027-09-09
  Mochi: Tapeworm treatment for Finland
      earliest Mon 2027-09-06, latest Thu 2027-09-09
  Mochi: Examination and health certificate
      earliest Tue 2027-08-31, latest Thu 2027-09-09
  Bella: Tapeworm treatment for Finland
      earliest Mon 2027-09-06, latest Thu 2027-09-09
  Bella: Examination and health certificate
      earliest Tue 2027-08-31, latest Thu 2027-09-09

Wed 2027-09-08  Authority, at home
  Rex: Endorse the health certificate
      earliest Tue 2027-08-31, latest Thu 2027-09-09
  Mochi: Endorse the health certificate
      earliest Tue 2027-08-31, latest Thu 2027-09-09
  Bella: Endorse the health certificate
      earliest Tue 2027-08-31, latest Thu 2027-09-09

Thu 2027-09-09  Fly to Finland (transit), arriving Fri 2027-09-10

Fri 2027-09-10  Fly to Japan (entry), arriving Sat 2027-09-11


VET'S CHECKLIST, as of Fri 2027-01-08
Each window is as wide as the rules allow. Moving a step within it may move others too.

Rex, born Sun 2023-04-02
  Doesn't count: Rabies vaccination, Mon 2026-10-05
      Finland (transit): rabies after microchip [rules.txt:12]
  [x] Mon 2026-11-16  Implant an ISO microchip (microchip)
  [ ] Tue 2027-01-19  Rabies vaccination (rabies), at home
      earliest Fri 2027-01-08, latest Sat 2027-02-13
      Finland (transit): rabies after microchip
      Finland (transit): rabies at least 12 weeks after birth
      Finland (transit): rabies 21 to 365 days before arrival
      Japan (entry): rabies after microchip
      Japan (entry): rabies at least 91 days after birth
      Japan (entry): titre at least 30 days after rabies
  [ ] Thu 2027-02-18  Draw blood for the rabies antibody test (titre), at home
      earliest Mon 2027-02-08, latest Mon 2027-03-15
      Japan (entry): titre at least 30 days after rabies
      Japan (entry): titre 180 to 730 days before arrival
  [ ] Wed 2027-09-08  Tapeworm treatment for Finland (tapeworm), at home
      earliest Mon 2027-09-06, latest Thu 2027-09-09
      Finland (transit): tapeworm 1 to 5 days before arrival
  [ ] Wed 2027-09-08  Examination and health certificate (certificate), at home
      earliest Tue 2027-08-31, latest Thu 2027-09-09
      Finland (transit): endorsement after certificate
      Finland (transit): certificate at most 10 days before exit
      Japan (entry): certificate at most 10 days before departure
      Japan (entry): endorsement after certificate

Mochi, born Tue 2026-10-20
  [ ] Tue 2027-01-19  Implant an ISO microchip (microchip), at home
      earliest Fri 2027-01-08, latest Sat 2027-02-13
      Finland (transit): rabies after microchip
      Japan (entry): rabies after microchip
  [ ] Tue 2027-01-19  Rabies vaccination (rabies), at home
      earliest Tue 2027-01-19, latest Sat 2027-02-13
      Finland (transit): rabies after microchip
      Finland (transit): rabies at least 12 weeks after birth
      Finland (transit): rabies 21 to 365 days before arrival
      Japan (entry): rabies after microchip
      Japan (entry): rabies at least 91 days after birth
      Japan (entry): titre at least 30 days after rabies
  [ ] Thu 2027-02-18  Draw blood for the rabies antibody test (titre), at home
      earliest Thu 2027-02-18, latest Mon 2027-03-15
      Japan (entry): titre at least 30 days after rabies
      Japan (entry): titre 180 to 730 days before arrival
  [ ] Wed 2027-09-08  Tapeworm treatment for Finland (tapeworm), at home
      earliest Mon 2027-09-06, latest Thu 2027-09-09
      Finland (transit): tapeworm 1 to 5 days before arrival
  [ ] Wed 2027-09-08  Examination and health certificate (certificate), at home
      earliest Tue 2027-08-31, latest Thu 2027-09-09
      Finland (transit): endorsement after certificate
      Finland (transit): certificate at most 10 days before exit
      Japan (entry): certificate at most 10 days before departure
      Japan (entry): endorsement after certificate

Bella, born Mon 2021-11-08
  [x] Tue 2023-05-02  Implant an ISO microchip (microchip)
  [x] Tue 2023-05-02  Rabies vaccination (rabies)
  [x] Mon 2026-01-12  Draw blood for the rabies antibody test (titre)
  [x] Mon 2026-04-20  Rabies vaccination, booster (rabies)
  [ ] Tue 2027-01-19  Rabies vaccination, booster (rabies), at home
      earliest Fri 2027-01-08, latest Tue 2027-04-20
      rabies cover only until Tue 2027-04-20
  [ ] Wed 2027-09-08  Tapeworm treatment for Finland (tapeworm), at home
      earliest Mon 2027-09-06, latest Thu 2027-09-09
      Finland (transit): tapeworm 1 to 5 days before arrival
  [ ] Wed 2027-09-08  Examination and health certificate (certificate), at home
      earliest Tue 2027-08-31, latest Thu 2027-09-09
      Finland (transit): endorsement after certificate
      Finland (transit): certificate at most 10 days before exit
      Japan (entry): certificate at most 10 days before departure
      Japan (entry): endorsement after certificate


FLIGHT DELAY
The plan can absorb a delay of up to 3 days. One day more would break:
  For Rex, Finland (transit): tapeworm 1 to 5 days before arrival [rules.txt:15]
  For Mochi, Finland (transit): tapeworm 1 to 5 days before arrival [rules.txt:15]
  For Bella, Finland (transit): tapeworm 1 to 5 days before arrival [rules.txt:15]
