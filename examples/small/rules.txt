step microchip by vet: Implant a microchip
step rabies by vet: Rabies vaccination
step tapeworm by vet: Tapeworm treatment

enter Ireland
  rabies after microchip
  rabies at least 21 days before arrival
  tapeworm 1 to 5 days before arrival
