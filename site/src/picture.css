.picture { display: block; width: 100% }
