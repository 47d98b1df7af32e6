‚$©„‚‡«Ç9226OSq®næ³
ýr¡€S