# These requirements are only an illustration. Get the real ones from each country's authority.

step microchip by vet: Implant an ISO microchip
step rabies by vet lasts 365 days: Rabies vaccination
step titre by vet: Draw blood for the rabies antibody test
step notice by owner: Send the advance notification
step certificate by vet: Examination and health certificate
step endorsement by authority: Endorse the health certificate
step tapeworm by vet at each border: Tapeworm treatment

enter or transit Finland
  rabies after microchip
  rabies at least 12 weeks after birth
  rabies 21 to 365 days before arrival
  tapeworm 1 to 5 days before arrival
  endorsement after certificate
  certificate at most 10 days before exit

enter Japan
  rabies after microchip
  rabies at least 91 days after birth
  titre at least 30 days after rabies
  titre 180 to 730 days before arrival
  notice at least 40 days before arrival
  certificate at most 10 days before departure
  endorsement after certificate
