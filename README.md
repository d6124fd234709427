# Component releases that keep overrides
An HTTP service that publishes a design team's nested components, and shows which overrides would
survive in every screen that uses them.
