# Age Rating Interview

Works out an app's age rating in several regions from one adaptive questionnaire.
