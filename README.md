# elbow
A Stet package that keeps right-angled connectors tidy while people drag their segments and the boxes that they join.
