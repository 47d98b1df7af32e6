‚$©„‚‡«Ç>0<MŽ¢1J¤NE›¶¬¿ê