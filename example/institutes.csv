id,name,address
alpine,Alpine Particle Laboratory,"Meyrin, Switzerland"
fjord,"Department of Physics, Fjord University","Tromsø, Norway"
lakes,Great Lakes A&M University,"Duluth, MN, USA"
pampa,Universidad de la Pampa Alta,"Córdoba, Argentina"
yangtze,Yangtze Institute of High Energy Physics,"Wuhan, China"
