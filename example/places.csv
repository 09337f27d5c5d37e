place,logs_every
depot,6h
cooler,2h
crate,1h
carton,
truck,
storeroom,2h
fridge,2h
